import test_tabs { css }
import server/scenarios
import ./account { joined, signed_in }
import ./city { city_plan, drafted_city }
import ./main { play }
import ./people { invited }
import ./rounds
import ./screens { spokes_drawn, type_landmark }

with scenarios

test "landmarks are saved in alphabetical order, each with its own bearing" {
  play(() => {
    (hal, id) = drafted_city()
    saved = hal.send(Server.plans.get(id))
    expect saved.landmarks.map(it => "{it.name} {it.bearing}")
      == ["Bridge 350", "Library 100", "Station 200", "Tower 20"]

    var changed = copy saved
    changed.landmarks[2].name = "école"
    edited = hal.send(Server.plans.update(id, Edit.of(saved, changed)))
    expect edited.landmarks.map(it => "{it.name} {it.bearing}")
      == ["Bridge 350", "école 200", "Library 100", "Tower 20"]

    // A form tells its rows apart by their keys, so each has to stay with its landmark.
    expect edited.landmarks.map(it => it.form_key) == [48, 92, 15, 71]
  })
}

fn plan_with(count: Int) -> Plan {
  landmarks =
    List.filled_by(count, i => PlannedLandmark { form_key: i, name: "Gate {i}", bearing: i })
  Plan { ..city_plan(), landmarks }
}

test "a round has 3 to 20 landmarks, with different names" {
  play(() => {
    (hal, _) = invited("Hal", :host)
    for count in [3, 20] { _ = hal.send(Server.plans.create(plan_with(count))) }
    for count in [0, 2, 21] {
      expect hal.send(Server.plans.create(plan_with(count))) fails e
        and e.message == "A round needs 3 to 20 landmarks."
    }

    var repeated = city_plan()
    repeated.landmarks[3].name = " TOWER"
    expect hal.send(Server.plans.create(repeated)) fails e and e.message.contains("listed twice")
  })
}

test "a contestant can't make a round" {
  play(() => {
    expect joined("Ann").send(Server.plans.create(city_plan())) fails e
      and e.message == "Only a host can make a round."
  })
}

test "nobody else can find, read or edit a draft, not even an admin" {
  play(() => {
    (hal, id) = drafted_city()
    change = Edit.of(hal.send(Server.plans.get(id)), city_plan("Mine now"))
    for other in [joined("Ann"), invited("Ida", :host).0, signed_in("admin")] {
      expect other.send(Server.rounds.list()).is_empty()
      expect other.send(Server.plans.get(id)) fails e and e.kind is :not_found
      expect other.send(Server.plans.update(id, change)) fails e and e.kind is :not_found
    }
  })
}

test "an edit from a form that's out of date doesn't undo a newer one" {
  play(() => {
    (hal, id) = drafted_city()
    shown = hal.send(Server.plans.get(id))
    _ = hal.send(Server.plans.update(id, Edit.of(shown, city_plan(tower: 25))))
    expect hal.send(Server.plans.update(id, Edit.of(shown, city_plan("Town")))) fails e
      and e.code == "changed_elsewhere"
    expect hal.send(Server.plans.get(id)).landmarks[3].bearing == 25
  })
}

// ## Through the page

test "a host fills in a round, and sees its spokes as they type" with test_tabs {
  play(() => {
    (hal, _) = invited("Hal", :host)
    tab = hal.open_tab("/")
    tab.click("New round")
    tab.type("Title", "Harbor")
    type_landmark(tab, 1, "Pier", "275")
    type_landmark(tab, 2, "Mistake", "5")
    type_landmark(tab, 3, "Crane", "40")
    expect tab.is_disabled("Remove landmark 2")
    tab.click("Add a landmark")
    type_landmark(tab, 4, "Fort", "0")
    tab.click("Remove landmark 2")
    expect spokes_drawn(tab, "truth") == ["1 at 275", "2 at 40", "3 at 0"]

    tab.click("Save as a draft")
    saved = hal.send(Server.plans.get(hal.send(Server.rounds.list())[0].heading.id))
    expect saved.landmarks.map(it => "{it.name} {it.bearing}") == ["Crane 40", "Fort 0", "Pier 275"]
  })
}

test "a contestant who finds the form's address is told that it's for hosts" with test_tabs {
  play(() => {
    tab = joined("Ann").open_tab("/new-round")
    expect tab.has_text(css("main"), "Only a host can make a round.")
      and not tab.is_visible("Title")
  })
}

test "a host's mistake is explained, and what they typed stays" with test_tabs {
  play(() => {
    (hal, id) = drafted_city()
    tab = hal.open_tab("/rounds/{id}/edit")
    type_landmark(tab, 1, "Tower", "360")
    tab.click("Save")
    expect tab.is_visible("Enter a whole number from 0 to 359. North is 0.")
    tab.type("Bearing 1", "0")
    tab.click("Save")
    expect tab.has_text(css("form"), "“Tower” is listed twice.") and tab.value("Bearing 1") == "0"
  })
}
