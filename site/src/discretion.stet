// Keeping true bearings off a host's screen while contestants may be in the room with it.
import icons { Icon }
import router
import storage
import ../../src/plans { Original }
import ../../src/rounds { Heading }
import ../../src/series
import ./headings { is_later_group }

// ## When each screen hides them

// While this `is_on`, a screen hides the bearings until the host asks for them. Asking counts for
// that visit, and only until the `occasion` changes.
pub data Hiding { is_on: Bool = false, occasion: Text? = none }

// For a saved round's screens. Every group of a series has the same bearings, so they go by whether
// any of them is open. For `is_discreet`, see `discreet_if`.
pub helper for_round(heading: Heading, is_discreet: Bool = false) {
  // This isn't awaited, since Back would then draw the screen from an earlier visit's answer.
  live answer = Server.series.open_group(heading.id)
  live open_id: Text? = if heading.stage is :open { heading.id } else { @answer else none }

  // Until the answer comes, only a draft that has just been fetched is known to be safe to show.
  live is_unknown =
    @answer is none and (heading.stage is :closed or router.arrival is :back_forward)

  live may_be_open = heading.is_mine and (@open_id is not none or @is_unknown)

  // Results are there to be shown, so they wait only for an open group, and only for its host.
  pub live in_results = Hiding { is_on: @may_be_open, occasion: @open_id }

  // A later group may come into the room while theirs is still a draft.
  pub live in_edit_form = Hiding {
    is_on: @may_be_open or is_later_group(heading) or is_discreet,
    occasion: @open_id,
  }

  // The desk is only for a draft or an open round, so the one group that can open is its own.
  pub live on_desk = Hiding { is_on: @in_edit_form.is_on, occasion: heading.stage.name }
}

// For a copy's form. `open_group` only answers the original's host, and another host may be copying
// it, so this goes by the `stage_in_play` that comes with the original. That also counts your own
// later group's draft.
pub fn for_copy(original: Original?, is_discreet: Bool) -> Hiding {
  // Typing can outlast its original, and nothing then says that it's safe to show.
  copied = original else return Hiding { is_on: true }
  Hiding {
    is_on: copied.stage_in_play is not none or is_discreet,
    occasion: copied.stage_in_play.map(stage => Text(stage.name)),
  }
}

// A saved copy has no link to its original. So if its form was hiding the bearings, the addresses
// that follow say `discreet`, and their screens go on hiding them.
pub fn discreet_if(is_discreet: Bool, path: Href) -> Href {
  if is_discreet { "{path}?discreet=true" } else { path }
}

// A tab in the background doesn't follow changes, and would still have the bearings on it when it
// came to the front. So this browser's tabs tell each other when a round is opened.
live last_opened = storage.slot("last-opened", Text(""), on.outside_change: Server.refresh())

pub fn tell_other_tabs_of_opening(id: Str) { @last_opened.set(id) }

// ## Asking for them

// Each place that has bearings makes one of these, and draws them only if it `shows_bearings`.
pub helper curtain(hiding: Hiding) {
  var has_asked = false
  pub live is_needed = hiding.is_on
  pub live shows_bearings = not hiding.is_on or @has_asked

  pub fn toggle() { @has_asked = not @has_asked }

  task hide_again {
    restart on hiding.occasion

    @has_asked = false
  }
}

// Goes around results that show the bearings. Each tab of them needs one of its own, so that asking
// to see one doesn't count for the next.
pub view OnRequest(hiding: Hiding, children: view()) {
  live tab_curtain = curtain(hiding)

  if @tab_curtain.is_needed {
    <div class="alert row">
      <span>
        "The true bearings are in this tab. Make sure that no contestant can see your screen."
      </span>
      <PeekButton curtain={@tab_curtain}/>
    </div>
  }
  if @tab_curtain.shows_bearings { children() }
}

// Goes under a compass that hides a round's bearings until the host asks for them.
pub view PeekCaption(curtain: curtain) {
  <figcaption class="stack">
    <div><PeekButton curtain={curtain}/></div>
    "Make sure that no contestant can see your screen."
  </figcaption>
}

view PeekButton(curtain: curtain) {
  <button type="button" on.click={curtain.toggle()}>
    <Icon name={if curtain.shows_bearings { icons.eye_off } else { icons.eye }}/>
    if curtain.shows_bearings { "Hide the true bearings" } else { "Show the true bearings" }
  </button>
}
