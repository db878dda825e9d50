// Keeping true bearings off a host's screen while contestants may be in the room with it.
import icons { Icon }
import router
import storage
import ../../src/rounds { Heading }
import ../../src/series

// Which group is open in a round's series, if the user is its host.
pub helper open_group(heading: Heading) {
  // This isn't awaited, since Back would then draw the screen from an earlier visit's answer.
  live answer = Server.series.open_group(heading.id)
  pub live id: Text? = if heading.stage is :open { heading.id } else { @answer else none }

  // Until the answer comes, only a draft that has just been fetched is known to be safe to show.
  live is_unknown =
    @answer is none and (heading.stage is :closed or router.arrival is :back_forward)

  pub live is_possible = heading.is_mine and (@id is not none or @is_unknown)
}

// A tab in the background doesn't follow changes, and would still have the bearings on it when it
// came to the front. So this browser's tabs tell each other when a round is opened.
live last_opened = storage.slot("last-opened", Text(""), on.outside_change: Server.refresh())

pub fn tell_other_tabs_of_opening(id: Str) { @last_opened.set(id) }

// A saved copy has no link to its original, so its addresses say that its bearings are in play.
pub fn discreet_if(is_discreet: Bool, path: Href) -> Href {
  if is_discreet { "{path}?discreet=true" } else { path }
}

// Goes around results that show the bearings. Each tab of them needs one of its own, so that asking
// to see one doesn't count for the next.
pub view OnRequest(group: open_group, children: view()) {
  var is_peeking = false

  task hide_again {
    restart on group.id

    @is_peeking = false
  }

  if group.is_possible {
    <div class="alert row">
      <span>
        "The true bearings are in this tab. Make sure that no contestant can see your screen."
      </span>
      <PeekButton is_peeking={edit @is_peeking}/>
    </div>
  }
  if not group.is_possible or @is_peeking { children() }
}

// Goes under a compass that hides a round's bearings until the host asks for them.
pub view PeekCaption(edit is_peeking: Bool) {
  <figcaption class="stack">
    <div><PeekButton is_peeking={edit @is_peeking}/></div>
    "Make sure that no contestant can see your screen."
  </figcaption>
}

view PeekButton(edit is_peeking: Bool) {
  <button type="button" on.click={@is_peeking = not @is_peeking}>
    <Icon name={if @is_peeking { icons.eye_off } else { icons.eye }}/>
    if @is_peeking { "Hide the true bearings" } else { "Show the true bearings" }
  </button>
}
