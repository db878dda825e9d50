import test_tabs { BrowserTab, css }
import server/scenarios { becomes_true, wait }
import ./account { joined, signed_in }
import ./actions { open_round }
import ./city { city_plan, drafted_city }
import ./main { play }
import ./people { invited }
import ./rounds
import ./screens { spokes_drawn }

with scenarios

test "landmarks are saved in alphabetical order, each with its own bearing" {
  play(() => {
    (hal, id) = drafted_city()
    saved = hal.send(Server.plans.get(id))
    expect saved.landmarks.map(it => "{it.name} {it.bearing}")
      == ["Bridge 350", "Library 100", "Station 200", "Tower 20"]

    var changed = copy saved
    changed.landmarks[2].name = "école"
    edited = hal.send(Server.plans.update(id, Edit.of(saved, changed)))
    expect edited.landmarks.map(it => "{it.name} {it.bearing}")
      == ["Bridge 350", "école 200", "Library 100", "Tower 20"]

    // A form tells its rows apart by their keys, so each has to stay with its landmark.
    expect edited.landmarks.map(it => it.form_key) == [48, 92, 15, 71]
  })
}

fn plan_with(count: Int) -> Plan {
  landmarks =
    List.filled_by(count, i => PlannedLandmark { form_key: i, name: "Gate {i}", bearing: i })
  Plan { ..city_plan(), landmarks }
}

test "a round has 3 to 20 landmarks, with different names" {
  play(() => {
    (hal, _) = invited("Hal", :host)
    for count in [3, 20] { _ = hal.send(Server.plans.create(plan_with(count))) }
    for count in [0, 2, 21] {
      expect hal.send(Server.plans.create(plan_with(count))) fails e
        and e.message == "A round needs 3 to 20 landmarks."
    }

    var repeated = city_plan()
    repeated.landmarks[3].name = " TOWER"
    expect hal.send(Server.plans.create(repeated)) fails e and e.message.contains("listed twice")
  })
}

test "a contestant can't make a round" {
  play(() => {
    expect joined("Ann").send(Server.plans.create(city_plan())) fails e
      and e.message == "Only a host can make a round."
  })
}

test "nobody else can find, read or edit a draft, not even an admin" {
  play(() => {
    (hal, id) = drafted_city()
    change = Edit.of(hal.send(Server.plans.get(id)), city_plan("Mine now"))
    for other in [joined("Ann"), invited("Ida", :host).0, signed_in("admin")] {
      expect other.send(Server.rounds.list()).is_empty()
      expect other.send(Server.plans.get(id)) fails e and e.kind is :not_found
      expect other.send(Server.plans.update(id, change)) fails e and e.kind is :not_found
    }
  })
}

test "an edit from a form that's out of date doesn't undo a newer one" {
  play(() => {
    (hal, id) = drafted_city()
    shown = hal.send(Server.plans.get(id))
    _ = hal.send(Server.plans.update(id, Edit.of(shown, city_plan(tower: 25))))
    expect hal.send(Server.plans.update(id, Edit.of(shown, city_plan("Town")))) fails e
      and e.code == "changed_elsewhere"
    expect hal.send(Server.plans.get(id)).landmarks[3].bearing == 25
  })
}

// ## Through the page

fn type_landmark(tab: BrowserTab, number: Int, name: Str, bearing: Str) {
  tab.type("Landmark {number}", name)
  tab.type("Bearing {number}", bearing)
}

test "a host fills in a round, and sees its spokes as they type" with test_tabs {
  play(() => {
    (hal, _) = invited("Hal", :host)
    tab = hal.open_tab("/")
    tab.click("New round")
    tab.type("Title", "Harbor")
    type_landmark(tab, 1, "Pier", "275")
    type_landmark(tab, 2, "Mistake", "5")
    type_landmark(tab, 3, "Crane", "40")
    expect tab.is_disabled("Remove landmark 2")
    tab.click("Add a landmark")
    type_landmark(tab, 4, "Fort", "0")
    tab.click("Remove landmark 2")
    expect spokes_drawn(tab, "truth") == ["1 at 275", "2 at 40", "3 at 0"]

    tab.click("Save as a draft")
    saved = hal.send(Server.plans.get(hal.send(Server.rounds.list())[0].heading.id))
    expect saved.landmarks.map(it => "{it.name} {it.bearing}") == ["Crane 40", "Fort 0", "Pier 275"]
  })
}

test "a contestant who finds the form's address is told that it's for hosts" with test_tabs {
  play(() => {
    tab = joined("Ann").open_tab("/new-round")
    expect tab.has_text(css("main"), "Only a host can make a round.")
      and not tab.is_visible("Title")
  })
}

test "a host's mistake is explained, and what they typed stays" with test_tabs {
  play(() => {
    (hal, id) = drafted_city()
    tab = hal.open_tab("/rounds/{id}/edit")
    type_landmark(tab, 1, "Tower", "360")
    tab.click("Save")
    expect tab.is_visible("Enter a whole number from 0 to 359. North is 0.")
    tab.type("Bearing 1", "0")
    tab.click("Save")
    expect tab.has_text(css("form"), "“Tower” is listed twice.") and tab.value("Bearing 1") == "0"
  })
}

test "a new round with added rows is still in its form after a reload" with test_tabs {
  play(() => {
    tab = invited("Hal", :host).0.open_tab("/new-round")
    tab.type("Title", "Harbor")
    tab.click("Add a landmark")
    for number in 1..=4 { type_landmark(tab, number, "Pier {number}", "{number}0") }
    tab.reload()
    expect tab.value("Title") == "Harbor"
    expect spokes_drawn(tab, "truth") == ["1 at 10", "2 at 20", "3 at 30", "4 at 40"]
  })
}

type FormRow = Int where 1 <= it <= 3

type Typing =
  | retitle
  | add_row(Bearing)
  | remove_row(FormRow)
  | rename(FormRow)
  | correct(FormRow, Bearing)

type Typings = List<Typing> where 1 <= it.size <= 6
type Form = new | edited | copied
type Interruption = reload | link_and_back | link_and_return | closed_tab

fn row_count(tab: BrowserTab) -> Int { tab.count(css(".landmark-row")) }

fn fill_in(tab: BrowserTab, typings: [Typing]) {
  for i, typing in typings {
    match typing {
      :retitle => tab.type("Title", "Title {i}")
      :add_row(bearing) => {
        tab.click("Add a landmark")
        type_landmark(tab, row_count(tab), "Added {i}", "{bearing}")
      }
      :remove_row(row) => if row_count(tab) > 3 { tab.click("Remove landmark {row}") }
      :rename(row) => tab.type("Landmark {row}", "Renamed {i}")
      :correct(row, bearing) => tab.type("Bearing {row}", "{bearing}")
    }
  }
}

fn in_the_form(tab: BrowserTab) -> (Text, List<(Text, Text)>) {
  rows = List.filled_by(row_count(tab), i => {
    (tab.value("Landmark {i + 1}"), tab.value("Bearing {i + 1}"))
  })

  (tab.value("Title"), rows)
}

test "whatever a host has typed for a round is there when they come back to it" (
  form: Form,
  typings: Typings,
  interruption: Interruption,
) with test_tabs {
  set_time_limit(5m)
  play(() => {
    (hal, id) = drafted_city()
    address: Text = match form {
      :new => "/new-round"
      :edited => "/rounds/{id}/edit"
      :copied => "/rounds/{id}/copy"
    }

    var tab = hal.open_tab(address)
    fill_in(tab, typings)
    typed = in_the_form(tab)
    match interruption {
      :reload => tab.reload()
      :link_and_back => {
        tab.click("Account")
        tab.back()
      }
      :link_and_return => {
        tab.click("Account")
        tab.visit(address)
      }
      :closed_tab => {
        tab.close()
        tab = hal.open_tab(address)
      }
    }

    expect in_the_form(tab) == typed
  })
}

test "saving, Cancel and signing out each clear what a host had typed" with test_tabs {
  play(() => {
    (hal, id) = drafted_city()
    (address, save) = each(
      (Text("/new-round"), "Save as a draft"),
      ("/rounds/{id}/edit", "Save"),
      ("/rounds/{id}/copy", "Save as a draft"),
    )

    tab = hal.open_tab(address)
    tab.type("Title", "Harbor")
    for number in 1..=3 { type_landmark(tab, number, "Pier {number}", "{number}0") }
    button = each(save, "Cancel", "Sign out")
    tab.click(button)
    if button == "Sign out" { account.sign_in_by_form(tab, "Hal", "a-password") }
    tab.visit(address)
    expect not tab.is_visible("Discard")
    expect (tab.value("Title") == "Harbor") == (button == "Save")
  })
}

test "a form with an added row can still be saved after the round is opened in another tab"
    with test_tabs {
  play(() => {
    (hal, id) = drafted_city()
    tab = hal.open_tab("/rounds/{id}/edit")
    tab.type("Title", "Town")
    tab.click("Add a landmark")
    open_round(hal, id)
    expect becomes_true(15s, () => tab.has_text(css("body"), "landmarks were undone"))
    tab.click("Save")
    expect hal.send(Server.plans.get(id)).title == "Town"
  })
}

test "whatever was typed before the round was opened, the form then saves what still may change" (
  typings: Typings,
) with test_tabs {
  set_time_limit(5m)
  play(() => {
    (hal, id) = drafted_city()
    tab = hal.open_tab("/rounds/{id}/edit")
    (_, saved_rows) = in_the_form(tab)
    fill_in(tab, typings)
    (title, typed_rows) = in_the_form(tab)
    open_round(hal, id)
    wait(15s)
    tab.click("Save")
    expect tab.address() == "/rounds/{id}"

    // A bearing that was typed for a different list of landmarks is dropped with that list.
    is_same_list = typed_rows.map(it => it.0) == saved_rows.map(it => it.0)
    plan = hal.send(Server.plans.get(id))
    expect plan.title == title
    expect plan.landmarks.map(it => (Text(it.name), "{it.bearing}"))
      == if is_same_list { typed_rows } else { saved_rows }
  })
}
