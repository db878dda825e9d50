// What a host sees of their own round until they close it.
import calls
import icons { Icon }
import locale
import widgets/dialog
import ../../src/hosting
import ../../src/plans
import ../../src/rounds { Heading, Player, RoundView }
import ./addresses
import ./compass { Compass, Marker, Spokes }
import ./discretion { PeekCaption, discreet_if }
import ./headings { is_later_group }
import ./players { PlayerList }
import ./unsaved { has_unsaved_correction }

pub view HostDesk(round: RoundView, is_discreet: Bool) {
  live heading = round.heading
  live is_draft = @heading.stage is :draft
  live hiding = discretion.for_round(@heading, is_discreet)
  live curtain = discretion.curtain(@hiding.on_desk)

  <div class="beside-compass">
    <div class="stack">
      if @is_draft {
        <p class="alert">
          "Only you can see this draft. "
          if not round.may_edit {
            "You're no longer a host, so you can't edit or open it."
          } else if is_later_group(@heading) {
            "It has the same landmarks and bearings as the earlier groups. Open it when everyone is ready."
          } else {
            "Check the bearings, and open it when everyone is ready."
          }
        </p>
      } else {
        <PlayerList round={round}/>
      }
      <h2>"Landmarks"</h2>
      <ul class="list" aria-label="Landmarks">
        for position, name in @heading.landmarks key position {
          <li>
            <Marker number={position + 1}/>
            <div>{name}</div>
            if @curtain.shows_bearings { <TrueBearing id={@heading.id} position={position}/> }
          </li>
        }
      </ul>
      if round.may_edit {
        <div>
          <a class="button" href={discreet_if(is_discreet, addresses.edit_form(@heading.id))}>
            <Icon name={icons.pencil}/>
            if is_later_group(@heading) {
              "Edit the title or instructions"
            } else if @is_draft {
              "Edit the draft"
            } else {
              "Correct a bearing"
            }
          </a>
        </div>
      }
    </div>
    <figure>
      if @curtain.shows_bearings {
        <TrueCompass id={@heading.id}/>
      } else {
        <Compass landmarks={[]} label="A compass, with the true bearings hidden"/>
      }
      if @curtain.is_needed { <PeekCaption curtain={@curtain}/> }
    </figure>
  </div>
}

// These two fetch the bearings themselves, so that the page doesn't have them while they're hidden.
view TrueBearing(id: Text, position: Int) {
  live plan = Server.plans.get(id)

  if @plan?.landmarks.get(position) is some(landmark) {
    <span class="number">"{landmark.bearing}°"</span>
  }
}

view TrueCompass(id: Text) {
  live plan = Server.plans.get(id)
  live planned = @plan?.landmarks else []
  live spokes =
    List.filled_by(@planned.size, i => Spokes { number: i + 1, truth: @planned[i].bearing })

  <Compass landmarks={@spokes} label="The true bearings"/>
}

pub view NextStageButton(round: RoundView) {
  match round.heading.stage {
    :draft => if round.may_edit { <OpenButton heading={round.heading}/> }
    :open => <CloseButton round={round}/>
    :closed => {}
  }
}

// For an admin, in someone else's open round.
pub view DisabledHostNotice(round: RoundView) {
  live may_close = Server.hosting.may_close(round.heading.id)

  if @may_close == true {
    <div class="alert warning row">
      <span>
        "{round.heading.host_name}'s account is disabled, so an admin can close this round."
      </span>
      <CloseButton round={round}/>
    </div>
  }
}

view OpenButton(heading: Heading) {
  live decision = calls.deciding_on(heading)

  <button
    class="primary"
    on.click={
      detail = if is_later_group(heading) {
        "Everyone who signs in can then play, apart from admins and the earlier groups' contestants."
      } else {
        "Everyone who signs in can then play. You can still correct a bearing, but not add, remove or rename a landmark."
      }

      if await dialog.confirm("Open this round?", detail: detail, accept: "Open it") {
        await Server.hosting.open(@decision.seen)
        discretion.tell_other_tabs_of_opening(heading.id)
      }
    }
  >
    "Open the round"
  </button>
}

view CloseButton(round: RoundView) {
  <button
    class="primary"
    on.click={
      listed = round.players.map(it => it.id) + round.struck_out.map(it => it.id)
      unfinished = round.players.filter(player => not player.has_finished)
      if await dialog.confirm(
        "Close this round?",
        detail: with_correction_warning(round.heading.id, close_warning(unfinished)),
        accept: "Close it",
      ) {
        await close(round.heading.id, listed, unfinished.map(player => player.id))
      }
    }
  >
    "Close and show results"
  </button>
}

fn close(id: Text, listed: List<Text>, leaving_out: List<Text>) {
  await Server.hosting.close(id, listed, leaving_out) catch refusal {
    if refusal.code != "not_warned" { fail refusal }
    detail = "{refusal.message} Whoever hasn't finished won't be ranked."
    if await dialog.confirm(
      "Close this round anyway?",
      detail: with_correction_warning(id, detail),
      accept: "Close anyway",
      decline: "Leave it open",
    ) {
      await Server.hosting.close_anyway(id)
    }
  }
}

fn with_correction_warning(id: Str, detail: Str) -> Text {
  if not has_unsaved_correction(id) { return detail }
  "A correction to this round may be unsaved, and only what's saved will be scored. {detail}"
}

fn close_warning(unfinished: [Player]) -> Text {
  warning = "Those who played will see the true bearings and each other's answers, and nothing can be changed afterward."
  if unfinished.is_empty() { return warning }
  verb = if unfinished.size == 1 { "hasn't" } else { "haven't" }
  "{locale.list(unfinished.map(player => player.name))} {verb} finished, and won't be ranked. {warning}"
}
