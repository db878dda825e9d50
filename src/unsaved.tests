// What becomes of typing that a host hasn't saved, and what they're told about it.
import calls { Edit }
import test_server { NetworkMode }
import test_tabs { BrowserTab, css }
import server/scenarios { TestClient, becomes_true, kill, start, wait }
import ../share/angles { Bearing }
import ./account
import ./actions { delete_round, open_round, player, saved_landmarks }
import ./campus { Room, campus_landmarks, closed_campus, open_campus }
import ./city { city_plan, drafted_city, open_city_as }
import ./main { play }
import ./people { invited }
import ./plans { Plan, PlannedLandmark }
import ./rounds
import ./screens {
  begin_copy, correct_library, save_form, shows_a_bearing, spokes_drawn, table_rows, type_landmark,
}

with scenarios

// ## Typing that a form keeps

test "a new round with added rows is still in its form after a reload" with test_tabs {
  play(() => {
    tab = invited("Hal", :host).0.open_tab("/new-round")
    tab.type("Title", "Harbor")
    tab.click("Add a landmark")
    for number in 1..=4 { type_landmark(tab, number, "Pier {number}", "{number}0") }
    tab.reload()
    expect tab.value("Title") == "Harbor"
    expect spokes_drawn(tab, "truth") == ["1 at 10", "2 at 20", "3 at 30", "4 at 40"]
  })
}

type FormRow = Int where 1 <= it <= 3

type FormStep =
  | retitle
  | add_row(Bearing)
  | remove_row(FormRow)
  | rename(FormRow)
  | correct(FormRow, Bearing)

type FormSteps = List<FormStep> where 1 <= it.size <= 6
type Form = new | edited | copied
type Interruption = reload | link_and_back | link_and_return | closed_tab

fn row_count(tab: BrowserTab) -> Int { tab.count(css(".landmark-row")) }

fn fill_in(tab: BrowserTab, steps: [FormStep]) {
  for i, step in steps {
    match step {
      :retitle => tab.type("Title", "Title {i}")
      :add_row(bearing) => {
        tab.click("Add a landmark")
        type_landmark(tab, row_count(tab), "Added {i}", "{bearing}")
      }
      :remove_row(row) => if row_count(tab) > 3 { tab.click("Remove landmark {row}") }
      :rename(row) => tab.type("Landmark {row}", "Renamed {i}")
      :correct(row, bearing) => tab.type("Bearing {row}", "{bearing}")
    }
  }
}

fn in_the_form(tab: BrowserTab) -> (Text, List<(Text, Text)>) {
  rows = List.filled_by(row_count(tab), i => {
    (tab.value("Landmark {i + 1}"), tab.value("Bearing {i + 1}"))
  })

  (tab.value("Title"), rows)
}

test "whatever a host has typed for a round is there when they come back to it" (
  form: Form,
  steps: FormSteps,
  interruption: Interruption,
) with test_tabs {
  set_time_limit(5m)
  play(() => {
    (hal, id) = drafted_city()
    address: Text = match form {
      :new => "/new-round"
      :edited => "/rounds/{id}/edit"
      :copied => "/rounds/{id}/copy"
    }

    var tab = hal.open_tab(address)
    fill_in(tab, steps)
    typed = in_the_form(tab)
    match interruption {
      :reload => tab.reload()
      :link_and_back => {
        tab.click("Account")
        tab.back()
      }
      :link_and_return => {
        tab.click("Account")
        tab.visit(address)
      }
      :closed_tab => {
        tab.close()
        tab = hal.open_tab(address)
      }
    }

    expect in_the_form(tab) == typed
  })
}

test "saving, Cancel and signing out each clear what a host had typed" with test_tabs {
  play(() => {
    (hal, id) = drafted_city()
    (address, save) = each(
      (Text("/new-round"), "Save as a draft"),
      ("/rounds/{id}/edit", "Save"),
      ("/rounds/{id}/copy", "Save as a draft"),
    )

    tab = hal.open_tab(address)
    tab.type("Title", "Harbor")
    for number in 1..=3 { type_landmark(tab, number, "Pier {number}", "{number}0") }
    button = each(save, "Cancel", "Sign out")
    tab.click(button)
    if button == "Sign out" { account.sign_in_by_form(tab, "Hal", "a-password") }
    tab.visit(address)
    expect not tab.is_visible("Discard")
    expect (tab.value("Title") == "Harbor") == (button == "Save")
  })
}

test "a copy leaves alone what was typed for a new round, or for another copy" with test_tabs {
  play(() => {
    (Room { id, hal, .. }, _) = closed_campus()
    town_id = hal.send(Server.plans.create(city_plan("Town")))
    (address, button) = each((Text("/new-round"), "New round"), ("/rounds/{town_id}/copy", ""))
    tab = hal.open_tab(address)
    tab.type("Title", "Harbor")
    tab.click("Rounds")
    tab.click("Campus")
    tab.click("Copy to a new round")
    expect tab.value("Title") == "Campus"
    tab.type("Title", "Campus, north")
    tab.click(each("Save as a draft", "Cancel", "Rounds"))
    tab.click("Rounds")
    if button.is_empty() { tab.visit(address) } else { tab.click(button) }
    expect tab.value("Title") == "Harbor"
  })
}

test "what's typed for a copy can still be saved after its original is deleted" with test_tabs {
  play(() => {
    (Room { id, hal, .. }, ida) = closed_campus()
    tab = begin_copy(ida, id)
    tab.type("Bearing 2", "100")
    delete_round(hal, id)
    wait(15s)
    expect tab.has_text(css("main"), "It may have been deleted.")
    if each(false, true) {
      tab.reload()
      tab.click("Show the true bearings")
      tab.click("Continue here")
    }

    expect saved_landmarks(ida, save_form(tab)) == ["Gate 0", "Library 100", "Tower 180"]
  })
}

test "a form with an added row can still be saved after the round is opened in another tab"
    with test_tabs {
  play(() => {
    (hal, id) = drafted_city()
    tab = hal.open_tab("/rounds/{id}/edit")
    tab.type("Title", "Town")
    tab.click("Add a landmark")
    open_round(hal, id)
    expect becomes_true(15s, () => tab.has_text(css("body"), "landmarks were undone"))
    tab.click("Save")
    expect hal.send(Server.plans.get(id)).title == "Town"
  })
}

test "whatever was typed before the round was opened, the form then saves what still may change" (
  steps: FormSteps,
) with test_tabs {
  set_time_limit(5m)
  play(() => {
    (hal, id) = drafted_city()
    tab = hal.open_tab("/rounds/{id}/edit")
    (_, saved_rows) = in_the_form(tab)
    fill_in(tab, steps)
    (title, typed_rows) = in_the_form(tab)
    open_round(hal, id)
    wait(15s)
    tab.click("Save")
    expect tab.address() == "/rounds/{id}"

    // A bearing that was typed for a different list of landmarks is dropped with that list.
    is_same_list = typed_rows.map(it => it.0) == saved_rows.map(it => it.0)
    plan = hal.send(Server.plans.get(id))
    expect plan.title == title
    expect plan.landmarks.map(it => (Text(it.name), "{it.bearing}"))
      == if is_same_list { typed_rows } else { saved_rows }
  })
}

// ## A correction that isn't saved

// Ann wins if Library is at 100, and Bo if it's at 90.
fn tight_contest() -> (TestClient, Text) {
  (hal, _, id) = open_campus()
  _ = (player("Ann", id, [0, 100, 180]), player("Bo", id, [0, 90, 180]))
  (hal, id)
}

const warning = "may be unsaved"

// Whether an open round's screen warns of a correction. The question at the close has to agree, and
// neither may show a bearing.
fn is_warned(tab: BrowserTab) -> Bool {
  on_screen = tab.has_text(css("main"), warning)
  tab.click("Close and show results")
  expect tab.has_text(css("dialog"), warning) == on_screen and not shows_a_bearing(tab)
  tab.click(css("dialog button", text: "Cancel"))
  on_screen
}

fn close_by_page(tab: BrowserTab) -> List<Text> {
  tab.click("Close and show results")
  tab.click("Close it")
  table_rows(tab, "As pointed")
}

test "a correction that an outage stopped is mentioned until it's saved, and then counts"
    with test_tabs {
  play(() => {
    (hal, id) = tight_contest()
    first = hal.open_tab("/rounds/{id}")
    correct_library(first)
    kill()
    first.click("Save")
    wait(2s)
    first.close()
    start([])

    tab = hal.open_tab("/rounds/{id}")
    expect is_warned(tab)
    tab.click("Correct a bearing")
    tab.click("Save")
    expect not is_warned(tab)
    expect close_by_page(tab) == ["1 Ann 0°", "2 Bo 10°"]
  })
}

test "a correction that's left by Back is mentioned until it's canceled, and doesn't stop the close"
    with test_tabs {
  play(() => {
    (hal, id) = tight_contest()
    tab = hal.open_tab("/rounds/{id}")
    correct_library(tab)
    tab.back()
    expect is_warned(tab)
    is_canceled = each(false, true)
    if is_canceled {
      tab.click("Correct a bearing")
      tab.click("Cancel")
      expect not is_warned(tab)
    }

    expect close_by_page(tab) == ["1 Bo 0°", "2 Ann 10°"]
    expect tab.has_text(css("main"), warning) == not is_canceled
  })
}

test "a closed round's form still has the correction, refuses to save it, and drops it at Cancel"
    with test_tabs {
  play(() => {
    (hal, _, id) = open_campus()
    tab = hal.open_tab("/rounds/{id}")
    correct_library(tab)
    tab.back()
    _ = close_by_page(tab)
    tab.click("Check it in the form")
    closed = "This round is closed, so it can't be edited."
    expect tab.value("Bearing 2") == "100" and tab.is_visible(closed)
    expect not tab.has_text(css("form"), closed)

    tab.click("Save")
    expect tab.has_text(css("form"), closed) and tab.address() == "/rounds/{id}/edit"
    tab.click("Cancel")
    expect tab.address() == "/rounds/{id}" and not tab.has_text(css("main"), warning)
    expect saved_landmarks(hal, id) == campus_landmarks
  })
}

test "the question after a refused close mentions the correction too" with test_tabs {
  play(() => {
    (hal, id) = tight_contest()
    tab = hal.open_tab("/rounds/{id}")
    correct_library(tab)
    tab.back()
    tab.click("Close and show results")
    _ = player("Cy", id, [0])
    wait(2s)
    tab.click("Close it")
    expect tab.is_visible("Close anyway") and tab.has_text(css("dialog"), warning)
  })
}

test "a correction that the form isn't using goes at Cancel, or at a save once it has been seen"
    with test_tabs {
  play(() => {
    (hal, _, id) = open_campus()
    first = hal.open_tab("/rounds/{id}")
    correct_library(first)

    // The next page can't tell whether this arrived, so it only lists what was typed.
    first.set_network(:lost_request(99), only: "plans/update")
    first.click("Save")
    wait(1m)
    first.close()
    tab = hal.open_tab("/rounds/{id}")
    wait(1m)
    tab.set_network(:ok)

    tab.click("Correct a bearing")
    (is_seen, button) = (each(false, true), each("Save", "Cancel"))
    if is_seen {
      tab.click("Show the true bearings")
      expect tab.value("Bearing 2") == "90" and tab.has_text(css("form"), "100")
    }

    tab.click(button)
    expect is_warned(tab) == (button == "Save" and not is_seen)
  })
}

test "a correction that's still being typed in one tab outlasts a save or Cancel in another"
    with test_tabs {
  play(() => {
    (hal, _, id) = open_campus()
    (first, second) = (hal.open_tab("/rounds/{id}"), hal.open_tab("/rounds/{id}/edit"))
    correct_library(first)
    second.click("Show the true bearings")
    second.click(each("Save", "Cancel"))
    expect is_warned(second) and first.value("Bearing 2") == "100"
  })
}

test "only the round that it was typed for warns of a correction, and only in that browser"
    with test_tabs {
  play(() => {
    (hal, _, id) = open_campus()
    town_id = open_city_as(hal, "Town")
    correct_library(hal.open_tab("/rounds/{id}"))
    expect not is_warned(hal.open_tab("/rounds/{town_id}"))
    expect not is_warned(hal.open_tab("/rounds/{id}", browser: "phone"))
  })
}

type Exit = back | link | closed_tab

// What becomes of a correction before the host leaves the form.
type Fate = never_sent | still_being_sent | failed | reply_is_late

// Returns the tab that the host goes on in.
fn leave_correction(tab: BrowserTab, fate: Fate, exit: Exit, host: TestClient) -> BrowserTab {
  if fate is not :never_sent {
    fault: NetworkMode = if fate is :reply_is_late { :late_reply(5s) } else { :lost_request(99) }
    tab.set_network(fault, only: "plans/update")
    tab.click("Save")
    wait(if fate is :failed { 45s } else { 2s })
  }

  match exit {
    :back => tab.back()
    :link => tab.click("Rounds")
    :closed_tab => tab.close()
  }

  next = if exit is :closed_tab { host.open_tab("/") } else { tab }
  wait(45s)
  next.set_network(:ok)
  wait(15s)
  if next.address() == "/" { next.click(css("a.card")) }
  next
}

test "however a host leaves the form, each tab warns exactly while a correction isn't saved"
    with test_tabs {
  set_time_limit(5m)
  play(() => {
    (hal, _, id) = open_campus()
    (first, other_tab) = (hal.open_tab("/rounds/{id}"), hal.open_tab("/rounds/{id}"))
    correct_library(first)
    tab = leave_correction(first, each(Fate.all), each(Exit.all), hal)
    is_unsaved = hal.send(Server.plans.get(id)).landmarks[1].bearing != 100
    for shown in [copy tab, copy other_tab] { expect is_warned(shown) == is_unsaved }

    button = each("Save", "Cancel", "Sign out")
    correct_library(tab)

    // The form won't send the same thing again until it's told what became of it.
    if button == "Save" and tab.is_visible("It wasn't saved") { tab.click("It wasn't saved") }
    tab.click(button)
    if button == "Sign out" {
      account.sign_in_by_form(tab, "Hal", "a-password")
      for shown in [copy tab, copy other_tab] { shown.visit("/rounds/{id}") }
    }

    wait(2s)
    for shown in [tab, other_tab] { expect not is_warned(shown) }
  })
}

// ## Typing that a form isn't using

fn mentions_earlier_typing(tab: BrowserTab) -> Bool { tab.has_text(css("main"), "earlier typing") }

fn take_up_earlier_typing(tab: BrowserTab) {
  expect mentions_earlier_typing(tab) and not shows_a_bearing(tab)
  tab.click("Show the true bearings")
  tab.click("Continue here")
}

// Corrects Library in a copy and leaves that, rewords the original, and comes back to the copy.
fn copy_again_after_rewording(host: TestClient, id: Str) -> BrowserTab {
  tab = begin_copy(host, id)
  tab.click("Show the true bearings")
  tab.type("Bearing 2", "100")
  tab.back()
  tab.click("Correct a bearing")
  tab.type("Instructions for contestants", "Face the door.")
  tab.click("Save")
  tab.click("Copy to a new round")
  tab
}

test "a copy says that it isn't using a correction from before its original was reworded"
    with test_tabs {
  play(() => {
    (hal, _, id) = open_campus()
    tab = copy_again_after_rewording(hal, id)
    take_up_earlier_typing(tab)
    tab.click("Save as a draft")
    copy_id = hal.send(Server.rounds.list())[0].heading.id
    expect hal.send(Server.plans.get(copy_id)).landmarks.map(it => it.bearing) == [0, 100, 180]
  })
}

test "earlier typing outlasts a copy that's saved without it, until it's discarded" with test_tabs {
  play(() => {
    (hal, _, id) = open_campus()
    tab = copy_again_after_rewording(hal, id)
    tab.click("Show the true bearings")
    expect saved_landmarks(hal, save_form(tab)) == campus_landmarks

    tab.visit("/rounds/{id}")
    tab.click("Copy to a new round")
    expect mentions_earlier_typing(tab)
    tab.click("Show the true bearings")
    tab.click("Discard")
    tab.reload()
    expect tab.is_visible("Show the true bearings") and not mentions_earlier_typing(tab)
  })
}

test "a copy says that it isn't using a title from before its original was deleted" with test_tabs {
  play(() => {
    (hal, _, id) = open_campus()
    tab = hal.open_tab("/rounds/{id}/copy")
    tab.type("Title", "Campus, north")
    delete_round(hal, id)
    tab.reload()
    take_up_earlier_typing(tab)
    expect tab.value("Title") == "Campus, north"
  })
}

test "an open round's form says that it isn't using what was typed for the draft" with test_tabs {
  play(() => {
    (hal, _) = invited("Hal", :host)
    landmarks: List<PlannedLandmark> = [
      PlannedLandmark { form_key: 0, name: "Kiosk", bearing: 200 },
      PlannedLandmark { form_key: 1, name: "Oak", bearing: 1 },
      PlannedLandmark { form_key: 2, name: "Pond", bearing: 359 },
      PlannedLandmark { form_key: 3, name: "Well", bearing: 90 },
    ]

    id = hal.send(Server.plans.create(Plan { ..city_plan("Park"), landmarks }))
    tab = hal.open_tab("/rounds/{id}")
    tab.click("Edit the draft")
    tab.type("Title", "Garden")
    tab.type("Bearing 2", "100")
    tab.click("Remove landmark 4")
    tab.back()
    for button in ["Open the round", "Open it", "Correct a bearing"] { tab.click(button) }
    expect tab.value("Landmark 4") == "Well"
    expect mentions_earlier_typing(tab) and not shows_a_bearing(tab)
  })
}

type Typing = title | bearing | name | added_row | removed_row
type Meanwhile = nothing | reworded | corrected | shortened | deleted | still_in_first_tab

fn type_into(tab: BrowserTab, typing: Typing) {
  match typing {
    :title => tab.type("Title", "Harbor")
    :bearing => tab.type("Bearing 4", "90")
    :name => tab.type("Landmark 4", "Turret")
    :added_row => {
      tab.click("Add a landmark")
      tab.type("Landmark 5", "Well")
      tab.type("Bearing 5", "90")
    }
    :removed_row => tab.click("Remove landmark 4")
  }
}

fn holds(tab: BrowserTab, typing: Typing) -> Bool {
  rows = tab.count(css(".landmark-row"))
  match typing {
    :title => tab.value("Title") == "Harbor"
    :bearing => rows >= 4 and tab.value("Bearing 4") == "90"
    :name => rows >= 4 and tab.value("Landmark 4") == "Turret"
    :added_row => rows > 0 and tab.value("Landmark {rows}") == "Well"
    :removed_row => rows == 3 and tab.value("Landmark 3") == "Station"
  }
}

test "whatever becomes of a round, its forms have what was typed or say at once that they don't"
    with test_tabs {
  set_time_limit(5m)
  play(() => {
    (hal, id) = drafted_city()
    (form, typing, meanwhile) = (each("edit", "copy"), each(Typing.all), each(Meanwhile.all))

    // A deleted round has no edit form to come back to.
    if form == "edit" and meanwhile is :deleted { return }
    first = hal.open_tab("/rounds/{id}/{form}")
    type_into(first, typing)
    if meanwhile is not :still_in_first_tab { first.click("Rounds") }

    saved = hal.send(Server.plans.get(id))
    var changed = copy saved
    if meanwhile is :reworded { changed.instructions = "Face the door." }
    if meanwhile is :corrected { changed.landmarks[0].bearing = 5 }
    if meanwhile is :shortened { _ = changed.landmarks.pop() }
    _ = hal.send(Server.plans.update(id, Edit.of(saved, changed)))
    open_round(hal, id)
    if meanwhile is :deleted { delete_round(hal, id) }

    tab = hal.open_tab("/rounds/{id}/{form}")
    is_told = mentions_earlier_typing(tab) or tab.has_text(css("body"), "were undone")
    expect not shows_a_bearing(tab)
    tab.click("Show the true bearings")

    // Removing a landmark that has since been removed anyway may count either way.
    if typing is :removed_row and meanwhile is :shortened { return }
    expect is_told != holds(tab, typing)
  })
}

test "Cancel clears the earlier typing that a copy's form has mentioned" with test_tabs {
  play(() => {
    (hal, _, id) = open_campus()
    tab = hal.open_tab("/rounds/{id}/copy")
    tab.type("Title", "Campus, north")
    tab.click("Rounds")
    saved = hal.send(Server.plans.get(id))
    _ = hal.send(Server.plans.update(id, Edit.of(saved, Plan { ..saved, title: "Town" })))
    tab.visit("/rounds/{id}/copy")
    expect mentions_earlier_typing(tab)
    tab.click("Cancel")
    tab.visit("/rounds/{id}/copy")
    expect not mentions_earlier_typing(tab) and tab.value("Title") == "Town"
  })
}
