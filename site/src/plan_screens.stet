// The form in which a host makes a round, copies one or edits one.
import calls
import drafts
import editing { Draft }
import icons { Icon }
import router
import widgets/toasts
import ../../share/round_size { fewest_landmarks, most_landmarks }
import ../../src/account
import ../../src/plans { Original, Plan, PlannedLandmark }
import ../../src/rounds
import ./compass { Compass, Marker, Spokes }
import ./discretion { Hiding, PeekCaption, discreet_if }
import ./headings { full_title, is_later_group }
import ./layout { Field, Shell }
import ./unsaved { UnusedTypingNotice, unused_typing }

// How much of a round's landmarks can no longer be changed.
type Fixed = nothing | list | list_and_bearings

// Unsaved typing is kept on the device, under its screen's address and this name.
const draft_name = "round"

// A form that edits needs a key, to say which record it has, and a new round has no id yet. Any
// constant would do, but typing that's already on a device was kept under this one.
const only_record = 1

// Two tabs' edits are matched by their rows' keys, so an added row can't have one that any other
// has had. Among this many, a random one won't, and it's still exact as a number in JavaScript.
fn new_row_key() -> Int { Random.below(1 << 50) }

view NewRoundScreen() at "/new-round" in Shell {
  live is_host = await Server.account.is_host()

  <title>"New round"</title>
  <h1>"New round"</h1>
  if @is_host {
    <NewRoundForm/>
  } else {
    <p class="empty">"Only a host can make a round. An admin can make you one."</p>
  }
}

// It has an address of its own, so that its unsaved typing replaces no other new round's.
view CopyRoundScreen(id: Text, discreet: Bool = false) at "/rounds/{id}/copy" in Shell {
  // This isn't awaited, or deleting the original would take the form away with what's typed in it.
  live latest = Server.plans.copy_of(id)
  live original = calls.keep_previous(@latest)

  <title>"New round"</title>
  <h1>"New round"</h1>
  if @latest.failure is some(refusal) { <p class="alert warning">{refusal.message}</p> }
  if @original.value is not none or (@latest.failure is not none and drafts.exists(draft_name)) {
    <NewRoundForm
      original={@original.value}
      hiding={discretion.for_copy(@original.value, discreet)}
    />
  }
}

view NewRoundForm(original: Original? = none, hiding: Hiding = Hiding {}) {
  var draft = Draft<Plan>.blank().preset((edit plan) => {
    if original is some(copied) {
      plan.set(copied.plan)
    } else {
      for row in 0..fewest_landmarks { plan.landmarks.add().form_key.set(row) }
    }
  })

  live curtain = discretion.curtain(hiding)

  // A copied row's key is its position in the original.
  live is_corrected = original is some(copied) and @draft.landmarks.any(row => {
    position = row.form_key.value() else return false
    copied.plan.landmarks.get(position) is some(was) and row.bearing.value() != was.bearing
  })

  <form
    edits={edit @draft}
    key={only_record}
    on.submit={
      id = await Server.plans.create(form)
      form.reset()
      router.push(discreet_if(hiding.is_on, "/rounds/{id}"))
    }
  >
    <div hidden={not @curtain.shows_bearings}><drafts.Autosave name={draft_name}/></div>
    <NoticesWhileHidden curtain={@curtain} is_corrected={@is_corrected}>
      "A bearing here isn't the same as the original's."
    </NoticesWhileHidden>
    <PlanFields plan={edit @draft} curtain={@curtain} fixed={:nothing}/>
    <footer>
      <button class="primary">"Save as a draft"</button>
      <CancelButton
        on.click={
          form.reset()
          router.push("/")
        }
      />
    </footer>
  </form>
}

// `addresses.edit_form` has to agree with this address.
view EditRoundScreen(id: Text, discreet: Bool = false) at "/rounds/{id}/edit" in Shell {
  live plan = await Server.plans.get(id)
  live round = await Server.rounds.get(id)
  live stage = @round.heading.stage
  var draft = Draft.of(@plan)
  live hiding = discretion.for_round(@round.heading, discreet)
  live curtain = discretion.curtain(@hiding.in_edit_form)
  live way_back = discreet_if(discreet, "/rounds/{id}")
  live fixed: Fixed = if is_later_group(@round.heading) {
    :list_and_bearings
  } else if @stage is :draft {
    :nothing
  } else {
    :list
  }

  live is_corrected =
    @draft.landmarks.map(it => it.bearing.value()) != @plan.landmarks.map(it => some(it.bearing))

  // If the round is opened in another tab, a change to the list could be neither saved nor undone.
  task put_back_landmarks {
    restart on @stage

    names = @draft.landmarks.map(it => Text(it.name.text()))
    if @stage is :open and names != @round.heading.landmarks {
      @draft.landmarks.set(@plan.landmarks)
      toasts.show("This round has been opened, so your changes to its landmarks were undone.")
    }
  }

  <title>"Edit {full_title(@round.heading)}"</title>
  <h1>"Edit the round"</h1>
  if @stage is :draft and not @round.may_edit {
    <p class="empty">"You're no longer a host, so you can't edit this draft."</p>
    return
  }
  if @stage is :closed {
    <p class="alert warning">"This round is closed, so it can't be edited."</p>
  }
  <form
    edits={edit @draft}
    key={id}
    on.submit={
      // Earlier typing is only listed beside the bearings, and isn't dropped unseen.
      passed_over = if @curtain.shows_bearings { unused_typing() } else { [] }
      await Server.plans.update(id, form)
      unsaved.discard(passed_over)
      router.push(@way_back)
    }
  >
    <div hidden={not @curtain.shows_bearings}><drafts.Autosave name={draft_name}/></div>
    <NoticesWhileHidden curtain={@curtain} is_corrected={@is_corrected}>
      "You've changed a bearing here, and haven't saved it yet."
    </NoticesWhileHidden>
    <PlanFields plan={edit @draft} curtain={@curtain} fixed={@fixed}/>
    <footer>
      <button class="primary">"Save"</button>
      <CancelButton
        on.click={
          form.reset()
          router.push(@way_back)
        }
      />
    </footer>
  </form>
}

// ## What both forms have

// `Autosave`'s messages can quote a bearing that was typed earlier, so they're hidden with the
// bearings, and these stand in for them. Stet wants `Autosave` itself in each form's own markup.
// The children are what to say if a bearing `is_corrected`.
view NoticesWhileHidden(curtain: discretion.curtain, is_corrected: Bool, children: view()) {
  if curtain.shows_bearings { return }
  <UnusedTypingNotice/>
  if is_corrected { <p class="alert warning">children()</p> }
}

// A form's own `on.click` runs after this one's.
view CancelButton(...button) {
  <button type="button" on.click={unsaved.discard(unused_typing())} ...>"Cancel"</button>
}

view PlanFields(edit plan: Draft<Plan>, curtain: discretion.curtain, fixed: Fixed) {
  live spokes = List.filled_by(@plan.landmarks.size, i => Spokes {
    number: i + 1,
    truth: @plan.landmarks[i].bearing.value(),
  })

  <div class="beside-compass">
    <div class="stack">
      <Field label="Title" value={edit @plan.title} placeholder="Campus, from room B12" required/>
      <div>
        <label>
          "Instructions for contestants"
          <textarea
            value={edit @plan.instructions}
            placeholder="Optional, such as where to stand"
          ></textarea>
        </label>
      </div>
      <LandmarkRows plan={edit @plan} fixed={fixed} shows_bearings={curtain.shows_bearings}/>
    </div>
    <figure>
      if curtain.shows_bearings {
        <Compass landmarks={@spokes} label="The true bearings"/>
      } else {
        <Compass landmarks={[]} label="A compass, with the true bearings hidden"/>
      }
      if curtain.is_needed {
        <PeekCaption curtain={curtain}/>
      } else {
        <figcaption>"Only you can see these bearings until you close the round."</figcaption>
      }
    </figure>
  </div>
}

view LandmarkRows(edit plan: Draft<Plan>, fixed: Fixed, shows_bearings: Bool) {
  live count = @plan.landmarks.size

  <h2>"Landmarks"</h2>
  <p class="muted">
    if fixed is :list_and_bearings {
      "Every group has the same landmarks and bearings, so they can't be changed."
    } else if not shows_bearings and fixed is :nothing {
      "To add a landmark or correct a bearing, first press “Show the true bearings”."
    } else if not shows_bearings {
      "To correct a bearing, first press “Show the true bearings”."
    } else if fixed is :list {
      "The landmarks were fixed when the round was opened. A bearing can be corrected until it's closed."
    } else {
      "Give each one's true bearing, clockwise from north. They're put in alphabetical order when you save, so their order is no hint."
    }
  </p>
  for i, _ in @plan.landmarks {
    <LandmarkRow
      landmark={edit @plan.landmarks[i]}
      number={i + 1}
      fixed={fixed}
      shows_bearing={shows_bearings}
      may_remove={fixed is :nothing and @count > fewest_landmarks}
      on.remove={_ = @plan.landmarks.remove(i)}
    />
  }
  if fixed is :nothing and @count < most_landmarks {
    <div>
      <button
        type="button"
        disabled={not shows_bearings}
        on.click={@plan.landmarks.add().form_key.set(new_row_key())}
      >
        <Icon name={icons.plus}/>
        "Add a landmark"
      </button>
    </div>
  }
}

view LandmarkRow(
  edit landmark: Draft<PlannedLandmark>,
  number: Int,
  fixed: Fixed,
  shows_bearing: Bool,
  may_remove: Bool,
  on.remove,
) {
  <div class="landmark-row">
    <Marker number={number}/>
    <input
      aria-label="Landmark {number}"
      placeholder="Name"
      value={edit @landmark.name}
      readonly={fixed is not :nothing}
      required
      autofocus={may_remove and @landmark.name.text().is_empty()}
    />
    if shows_bearing {
      <input
        aria-label="Bearing {number}"
        placeholder="0–359°"
        inputmode="numeric"
        value={edit @landmark.bearing}
        readonly={fixed is :list_and_bearings}
        required
      />
    } else {
      <span class="concealed muted">"Hidden"</span>
    }
    <button
      type="button"
      class="ghost icon"
      aria-label="Remove landmark {number}"
      disabled={not may_remove}
      on.click={on.remove()}
    >
      <Icon name={icons.x}/>
    </button>
  </div>
}
