// Copying a round as the start of a new one.
import calls { Edit }
import test_tabs { BrowserTab, css }
import unicode
import server/scenarios { TestClient, kill, start, wait }
import ../share/angles { Bearing }
import ./account { joined, signed_in }
import ./actions {
  answer, close_round, delete_round, open_next_group, open_round, player, save_copy,
  saved_landmarks, strike_out, with_bearings,
}
import ./campus { Room, campus_landmarks, closed_campus }
import ./city { city_plan, drafted_city }
import ./main { play }
import ./overall
import ./people { invited }
import ./plans { Instructions, LandmarkName, Plan, PlannedLandmark, Title }
import ./rounds
import ./screens { begin_copy, landmarks_in_form, save_form }
import ./series

with scenarios

fn listed_ids(viewer: TestClient) -> List<Text> {
  viewer.send(Server.rounds.list()).map(it => copy it.heading.id)
}

test "another host who played and an admin who didn't each get a draft of their own" {
  play(() => {
    (Room { id, hal, .. }, ida) = closed_campus()
    for (copier, name) in [(ida, "Ida"), (signed_in("admin"), "Admin")] {
      copy_id = save_copy(copier, id)
      heading = copier.send(Server.rounds.get(copy_id)).heading
      expect heading.stage is :draft and heading.is_mine and heading.host_name == name
      expect saved_landmarks(copier, copy_id) == campus_landmarks
    }

    expect listed_ids(hal) == [id]
  })
}

// Returns why that person can't copy the round, or none if they can. Its screen has to agree.
fn refusal_to_copy(person: TestClient, id: Str) -> Text? {
  is_offered = person.send(Server.rounds.get(id)).may_copy catch _ { false }
  plan = person.send(Server.plans.copy_of(id)).plan catch refusal {
    expect not is_offered
    return copy refusal.message
  }

  expect is_offered and plan.landmarks.map(it => "{it.name} {it.bearing}") == campus_landmarks
  none
}

test "a round is copied by just the hosts and admins who may see its true bearings" {
  play(() => {
    (Room { id, hal, hal_id, ann, .. }, admin) = (Room(), signed_in("admin"))
    [ida, jo, kim] = ["Ida", "Jo", "Kim"].map(name => invited(name, :host).0) else never
    for host in [copy ida, copy jo] { answer(host, id, [0]) }
    _ = strike_out(hal, id, "Jo")
    draft_id = save_copy(hal, id)
    for other in [copy ida, copy jo, copy kim, copy admin] {
      expect refusal_to_copy(other, draft_id) == "There's no such round. It may have been deleted."
      expect refusal_to_copy(other, id)
        == "This round's true bearings are hidden, so it can't be copied until it's closed."
    }

    expect refusal_to_copy(hal, draft_id) is none and refusal_to_copy(hal, id) is none
    close_round(hal, id)
    for host in [copy hal, ida, copy admin] { expect refusal_to_copy(host, id) is none }
    for host in [jo, kim] {
      expect refusal_to_copy(host, id)
        == "This round is closed, and its results are for those who played."
    }

    expect refusal_to_copy(ann, id) == "Only a host can copy a round."
    admin.send(Server.people.set_role(hal_id, :contestant))
    for own_id in [id, draft_id] {
      expect refusal_to_copy(hal, own_id) == "Only a host can copy a round."
    }
  })
}

test "a copy has none of its original's answers or strikes" {
  play(() => {
    Room { id, hal, bo, .. } = Room()
    _ = strike_out(hal, id, "Bo")
    copy_id = save_copy(hal, id)
    open_round(hal, copy_id)
    shown = hal.send(Server.rounds.get(copy_id))
    expect shown.players.is_empty() and shown.struck_out.is_empty()
    answer(bo, copy_id, [0, 90, 180])
  })
}

test "a saved copy outlasts its original's edits, its deletion and a restart" {
  play(() => {
    (hal, _) = invited("Hal", :host)
    landmarks: List<PlannedLandmark> = [
      PlannedLandmark { form_key: 0, name: "Pond", bearing: 359 },
      PlannedLandmark { form_key: 1, name: "Oak", bearing: 1 },
      PlannedLandmark { form_key: 2, name: "Kiosk", bearing: 200 },
    ]

    id = hal.send(Server.plans.create(Plan { ..city_plan("Park"), landmarks }))
    retitled = Plan { ..hal.send(Server.plans.copy_of(id)).plan, title: "Park, north" }
    copy_id = hal.send(Server.plans.create(retitled))
    park = hal.send(Server.plans.get(id))
    _ = hal.send(Server.plans.update(id, Edit.of(park, with_bearings(park, [200, 1, 5]))))
    delete_round(hal, id)
    kill()
    start([])
    expect hal.send(Server.rounds.list()).map(it => copy it.heading.title) == ["Park, north"]
    expect saved_landmarks(hal, copy_id) == ["Kiosk 200", "Oak 1", "Pond 359"]
  })
}

test "whatever is done to a copy, its original and that one's series stay as they were" {
  play(() => {
    (Room { id, hal, ann, .. }, _) = closed_campus()
    second_id = open_next_group(hal, id)
    dee = player("Dee", second_id, [350, 80, 170])
    close_round(hal, second_id)
    before = series_as_shown(hal, [id, second_id])

    copy_id = save_copy(hal, each(id, second_id))
    plan = hal.send(Server.plans.get(copy_id))
    _ = hal.send(Server.plans.update(copy_id, Edit.of(plan, with_bearings(plan, [5, 6, 7]))))
    open_round(hal, copy_id)
    eve = joined("Eve")
    for person in [ann, dee, copy eve] { answer(person, copy_id, [1, 2, 3]) }
    _ = strike_out(hal, copy_id, "Ann")
    close_round(hal, copy_id)
    rerun_id = open_next_group(hal, copy_id)
    expect hal.send(Server.rounds.get(rerun_id)).heading.group == 2
    close_round(hal, rerun_id)
    expect series_as_shown(hal, [id, second_id]) == before

    third_id = open_next_group(hal, id)
    answer(eve, third_id, [0, 90, 180])
    for round_id in [copy_id, rerun_id] { delete_round(hal, round_id) }
    expect series_as_shown(hal, [id, second_id]) == before
    expect signed_in("Dee").send(Server.rounds.get(third_id)).kept_out == :played_before
  })
}

fn series_as_shown(host: TestClient, ids: [Text]) -> List<(rounds.RoundView, overall.Overall?)> {
  ids.map(id => (host.send(Server.rounds.get(id)), host.send(Server.overall.get(id))))
}

// ## Through the page

fn open_by_page(tab: BrowserTab) {
  tab.click("Open the round")
  tab.click("Open it")
}

// That person's error, as pointed and after turning.
fn own_errors(person: TestClient, id: Str) -> (Int, Int)? {
  listed = try copy person.send(Server.rounds.list()).first_where(it => it.heading.id == id)
  listed.my_score.map(it => (it.error, it.turned_error))
}

test "a copy's form is filled in, and makes nothing until it's saved" with test_tabs {
  play(() => {
    (Room { id, hal, .. }, _) = closed_campus()
    rounds_before = hal.send(Server.rounds.list())
    tab = begin_copy(hal, id)
    expect tab.value("Title") == "Campus" and landmarks_in_form(tab) == campus_landmarks
    expect tab.value("Instructions for contestants") == "Stand on the dial in room B12."
    if each(false, true) { tab.type("Bearing 1", "5") }
    tab.click("Cancel")
    expect hal.send(Server.rounds.list()) == rounds_before

    tab.click("New round")
    expect tab.value("Title") == "" and tab.value("Instructions for contestants") == ""
    expect landmarks_in_form(tab) == [" ", " ", " "]

    tab.click("Rounds")
    tab.click("Campus")
    tab.click("Copy to a new round")
    copy_id = save_form(tab)
    expect tab.texts(css("h1")) == ["Campus"] and tab.is_visible("Stand on the dial in room B12.")
    expect tab.texts(css("[aria-label=Landmarks] li"))
      == ["1 Gate 0°", "2 Library 90°", "3 Tower 180°"]
    expect listed_ids(hal) == [copy copy_id, id]
    expect hal.send(Server.rounds.get(copy_id)).players.is_empty()
  })
}

test "whatever a round's words and bearings are, its copy saves without edits and is the same" (
  title: Title,
  instructions: Instructions,
  name: LandmarkName,
  bearings: [Bearing; 4],
) with test_tabs {
  set_time_limit(5m)
  play(() => {
    (hal, _) = invited("Hal", :host)
    var plan = Plan { ..with_bearings(city_plan(title), bearings), instructions }
    plan.landmarks[0].name = name

    // No round lists a name twice, as plans.tests shows.
    if plan.landmarks[1..].any(it => unicode.name_key(it.name) == unicode.name_key(name)) { return }
    id = hal.send(Server.plans.create(plan))
    copy_id = save_form(begin_copy(hal, id))
    copied = hal.send(Server.plans.get(copy_id))
    expect (copied.title, copied.instructions) == (title, instructions)
    expect saved_landmarks(hal, copy_id) == saved_landmarks(hal, id)
  })
}

test "the largest round is copied whole, and its copy has the usual limits" with test_tabs {
  play(() => {
    (hal, _) = invited("Hal", :host)
    landmarks = List.filled_by(20, i => PlannedLandmark {
      form_key: i,
      name: "{i.zero_pad(2)}{"é".repeat(58)}",
      bearing: 359 - i,
    })

    plan = Plan { title: "é".repeat(80), instructions: "é\n".repeat(500), landmarks }
    tab = begin_copy(hal, hal.send(Server.plans.create(plan)))
    expect not tab.is_visible("Add a landmark")
    expect hal.send(Server.plans.get(save_form(tab))) == plan
  })
}

test "an edited copy is scored against its own bearings, and its original as before"
    with test_tabs {
  play(() => {
    (Room { id, hal, ann, .. }, _) = closed_campus()
    tab = begin_copy(hal, id)
    tab.type("Bearing 2", "100")
    tab.click("Add a landmark")
    tab.type("Landmark 4", "Bridge")
    tab.type("Bearing 4", "350")
    copy_id = save_form(tab)
    open_by_page(tab)
    answer(ann, copy_id, [0, 10, 110, 190])
    close_round(hal, copy_id)
    expect own_errors(ann, copy_id) == (40, 0) and own_errors(ann, id) == (30, 0)
    expect saved_landmarks(hal, id) == campus_landmarks
    for round_id in [id, copy_id] { expect hal.send(Server.overall.get(round_id)) is none }
  })
}

test "the copy is offered to hosts and admins, and to nobody else" with test_tabs {
  play(() => {
    ((Room { id, hal, hal_id, ann, .. }, ida), admin) = (closed_campus(), signed_in("admin"))
    for copier in [ida, copy admin] {
      tab = begin_copy(copier, id)
      expect saved_landmarks(copier, save_form(tab)) == campus_landmarks
      expect tab.has_text(css("hgroup"), "Hosted by you")
    }

    admin.send(Server.people.set_role(hal_id, :contestant))
    for contestant in [ann, hal] {
      tab = contestant.open_tab("/rounds/{id}")
      expect tab.is_visible("Download as CSV") and not tab.is_visible("Copy to a new round")
      tab.visit("/rounds/{id}/copy")
      expect tab.is_visible("Only a host can copy a round.") and not tab.is_visible("Title")
    }
  })
}

test "another host's open round isn't offered, and its copy's address has no form" with test_tabs {
  play(() => {
    id = Room().id
    for other in [invited("Ida", :host).0, signed_in("admin")] {
      tab = other.open_tab("/rounds/{id}")
      expect tab.is_visible("Angle on the dial") and not tab.is_visible("Copy to a new round")
      tab.visit("/rounds/{id}/copy")
      expect tab.has_text(css("main"), "it can't be copied until it's closed.")
      expect not tab.is_visible("Title")
    }
  })
}

test "a later group's copy can be edited, has no number and keeps nobody out" with test_tabs {
  play(() => {
    (Room { id, hal, ann, .. }, _) = closed_campus()
    second_id = open_next_group(hal, id)
    dee = player("Dee", second_id, [350, 80, 170])
    close_round(hal, second_id)
    tab = begin_copy(hal, second_id)
    expect tab.value("Title") == "Campus"
    tab.type("Landmark 3", "gate")
    tab.click("Save as a draft")
    expect tab.has_text(css("form"), "“gate” is listed twice.")
    tab.type("Landmark 3", "Spire")
    copy_id = save_form(tab)
    open_by_page(tab)
    expect tab.texts(css("h1")) == ["Campus"]
    for person in [ann, dee, signed_in("admin")] { answer(person, copy_id, [0, 90, 180]) }

    third_id = hal.send(Server.series.run_again(id))
    expect hal.send(Server.rounds.get(third_id)).heading.group == 3
    expect saved_landmarks(hal, third_id) == campus_landmarks
  })
}

test "a copy that hasn't been edited follows a correction to its original" with test_tabs {
  play(() => {
    (hal, id) = drafted_city()
    (tab, plan) = (begin_copy(hal, id), hal.send(Server.plans.get(id)))
    _ = hal.send(Server.plans.update(id, Edit.of(plan, city_plan(tower: 25))))
    wait(15s)
    expect saved_landmarks(hal, save_form(tab))
      == ["Bridge 350", "Library 100", "Station 200", "Tower 25"]
  })
}
