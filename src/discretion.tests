// Keeping true bearings off the host's screen while a group is in the room.
import test_tabs { BrowserTab, css, role }
import server/scenarios { TestClient, becomes_true, kill, start, wait }
import ./account { signed_in }
import ./actions {
  close_round, open_next_group, open_round, player, save_copy, saved_landmarks, with_bearings,
}
import ./campus { Room, campus_landmarks, campus_spokes, closed_campus, first_group, open_campus }
import ./city { city_plan, city_spokes, drafted_city, open_city, open_city_as }
import ./main { play }
import ./people { invited }
import ./plans
import ./screens {
  addresses_from, begin_copy, correct_library, landmarks_in_form, save_form, shows_a_bearing,
  spokes_drawn, spreadsheet_rows, table_rows, telltale_bearings,
}
import ./series

with scenarios

// Checks that the screen waits to be asked, and asks.
fn ask_for_bearings(tab: BrowserTab) {
  expect not shows_a_bearing(tab)
  tab.click("Show the true bearings")
  expect shows_a_bearing(tab)
}

// ## A round's own screens

test "opening a round takes its bearings off the host's screen until they ask" with test_tabs {
  play(() => {
    (hal, id) = drafted_city()
    tab = hal.open_tab("/rounds/{id}")
    landmarks = css("[aria-label=Landmarks] li")
    expect tab.texts(landmarks)
      == ["1 Bridge 350°", "2 Library 100°", "3 Station 200°", "4 Tower 20°"]
    expect spokes_drawn(tab, "truth") == city_spokes

    tab.click("Open the round")
    tab.click("Open it")
    expect tab.texts(landmarks) == ["1 Bridge", "2 Library", "3 Station", "4 Tower"]
    expect spokes_drawn(tab, "truth").is_empty()
    tab.click("Show the true bearings")
    expect spokes_drawn(tab, "truth") == city_spokes
    tab.click("Hide the true bearings")
    expect spokes_drawn(tab, "truth").is_empty()
  })
}

test "a host rewords an open round without its bearings coming on the screen" with test_tabs {
  play(() => {
    (hal, id) = open_city()
    tab = hal.open_tab("/rounds/{id}")
    tab.click("More")
    tab.click("Edit")
    expect not tab.is_visible("Bearing 1") and spokes_drawn(tab, "truth").is_empty()
    tab.type("Title", "Town")
    tab.click("Save")
    saved = hal.send(Server.plans.get(id))
    expect saved.title == "Town" and saved.landmarks.map(it => it.bearing) == [350, 100, 200, 20]
  })
}

test "no screen shows an open round's bearings unasked, however its host came to it"
    with test_tabs {
  play(() => {
    (hal, _) = invited("Hal", :host)
    id = hal.send(Server.plans.create(with_bearings(city_plan(), telltale_bearings)))
    left_open = addresses_from(hal.open_tab("/"), "/").map(address => hal.open_tab(address))
    expect left_open.count(tab => shows_a_bearing(tab)) == 3  // The draft, its form and its copy's.

    open_round(hal, id)
    wait(15s)
    for tab in left_open { expect not shows_a_bearing(tab) }

    tab = hal.open_tab("/")
    for address in addresses_from(tab, "/") {
      tab.visit(address)
      expect not shows_a_bearing(tab)
      if not tab.is_visible("Show the true bearings") { continue }

      // Asking once doesn't count for the next visit.
      tab.click("Show the true bearings")
      expect shows_a_bearing(tab)
      tab.click("Account")
      tab.back()
      expect not shows_a_bearing(tab)
    }
  })
}

test "a bearing that was typed and never saved is hidden too, once the round is open"
    with test_tabs {
  play(() => {
    (hal, id) = drafted_city()
    first = hal.open_tab("/rounds/{id}/edit")
    first.type("Bearing 1", "{telltale_bearings[0]}")

    // A new name can't be put back once the round is open, so the page quotes all that was typed.
    is_renamed = each(false, true)
    if is_renamed { first.type("Landmark 2", "Lake") }
    first.click("Rounds")
    open_round(hal, id)
    first.visit("/rounds/{id}/edit")
    expect not shows_a_bearing(first) and not shows_a_bearing(hal.open_tab("/rounds/{id}/edit"))
    expect first.is_visible("You've changed a bearing here, and haven't saved it yet.")
      == not is_renamed

    first.click("Show the true bearings")
    expect first.screen().contains("{telltale_bearings[0]}")
  })
}

test "Back doesn't show a draft's bearings if it has been opened on another device" with test_tabs {
  play(() => {
    (hal, id) = drafted_city()
    tab = hal.open_tab("/rounds/{id}{each("", "/edit", "/copy")}")
    expect shows_a_bearing(tab)
    tab.click("Account")
    open_round(hal, id)
    tab.set_network(:offline)
    tab.back()
    expect not shows_a_bearing(tab)
  })
}

test "a late answer about the open group doesn't take a bearing's field from a host who asked"
    with test_tabs {
  play(() => {
    (hal, _, id) = open_campus()
    tab = hal.open_tab("/")
    tab.set_network(:late_reply(2s), only: "series/open_group")
    tab.visit("/rounds/{id}/edit")
    ask_for_bearings(tab)
    wait(5s)
    expect tab.value("Bearing 2") == "90"
  })
}

test "a bearing whose save failed isn't quoted on the next screen until the host asks"
    with test_tabs {
  play(() => {
    (hal, _, id) = open_campus()
    tab = hal.open_tab("/rounds/{id}")
    correct_library(tab)
    kill()
    tab.click("Save")
    wait(1m)
    start([])
    tab.click(each("Hide the true bearings", "Cancel", "Rounds"))
    wait(15s)
    expect not shows_a_bearing(tab)
    tab.click("Show what you typed")
    expect tab.has_text(css("main"), "You had typed: “100”")
    tab.click("Account")
    expect not shows_a_bearing(tab)
  })
}

test "each tab asks for itself, and goes on showing the bearings through a strike and a save"
    with test_tabs {
  play(() => {
    (hal, _, id) = open_campus()
    desk = hal.open_tab("/rounds/{id}")
    ask_for_bearings(desk)
    form = hal.open_tab("/rounds/{id}/edit")
    ask_for_bearings(form)
    _ = player("Cy", id, [0])
    expect becomes_true(15s, () => desk.is_visible("Strike out Cy"))
    desk.click("Strike out Cy")
    wait(15s)
    for tab in [copy desk, copy form] { expect spokes_drawn(tab, "truth") == campus_spokes }

    form.type("Bearing 2", "100")
    form.click("Save")
    wait(15s)
    expect spokes_drawn(desk, "truth") == ["1 at 0", "2 at 100", "3 at 180"]
    expect form.address() == "/rounds/{id}" and not shows_a_bearing(form)
  })
}

// ## A series

// Returns Hal, Ann and the id of Campus, which is open.
fn ann_answers() -> (TestClient, TestClient, Text) {
  (hal, _, id) = open_campus()
  (hal, player("Ann", id, [10, 100, 190]), id)
}

test "a later group's draft hides its bearings until the host asks, and again when it's opened"
    with test_tabs {
  play(() => {
    Room { id, hal, .. } = first_group()
    next_id = hal.send(Server.series.run_again(id))
    (desk, form) = (hal.open_tab("/rounds/{next_id}"), hal.open_tab("/rounds/{next_id}/edit"))
    expect desk.texts(css("[aria-label=Landmarks] li")) == ["1 Gate", "2 Library", "3 Tower"]
    expect not form.is_visible("Bearing 2")
    for tab in [copy desk, copy form] {
      expect spokes_drawn(tab, "truth").is_empty()
      tab.click("Show the true bearings")
      expect spokes_drawn(tab, "truth") == campus_spokes
    }

    expect ["Landmark 2", "Bearing 2"].all(it => form.attribute(it, "readonly") is not none)
    expect not form.is_visible("Add a landmark")
    open_round(hal, next_id)
    wait(15s)
    for tab in [desk, form] { expect spokes_drawn(tab, "truth").is_empty() }
  })
}

test "Back doesn't show an open group's bearings, on an earlier group's tabs or in its form"
    with test_tabs {
  play(() => {
    (hal, _, id) = ann_answers()
    tab = hal.open_tab("/rounds/{id}")
    for button in ["Correct a bearing", "Cancel", "Close and show results", "Close it"] {
      tab.click(button)
    }

    tab.click(each("Spokes", "Landmarks"))
    expect shows_a_bearing(tab)
    for button in ["Run it again", "Open the round", "Open it"] { tab.click(button) }
    tab.back()
    ask_for_bearings(tab)
    tab.reload()
    ask_for_bearings(tab)
    tab.click("Rankings")
    expect table_rows(tab, "As pointed") == ["1 Ann 30°"]

    tab.back()
    expect tab.address() == "/rounds/{id}/edit"
    ask_for_bearings(tab)
  })
}

test "a series' tabs wait for its host while a group is open, and only then" with test_tabs {
  play(() => {
    (hal, ann, id) = ann_answers()
    close_round(hal, id)
    left_showing = hal.open_tab("/rounds/{id}?tab=spokes")
    second_id = hal.send(Server.series.run_again(id))
    wait(2s)
    expect shows_a_bearing(left_showing)
    open_round(hal, second_id)
    wait(2s)
    ask_for_bearings(left_showing)
    expect spokes_drawn(ann.open_tab("/rounds/{id}"), "truth") == campus_spokes
    expect shows_a_bearing(signed_in("admin").open_tab("/rounds/{id}?tab=landmarks"))
    expect spreadsheet_rows(hal.open_tab("/rounds/{id}")).size == 1 + 3

    _ = player("Dee", second_id, [350, 80, 170])
    close_round(hal, second_id)
    tabs = [
      "{id}?tab=landmarks",
      "{second_id}?tab=spokes",
      "{second_id}?tab=landmarks",
      "{id}/overall?tab=landmarks",
    ].map(path => hal.open_tab("/rounds/{path}")) + [left_showing]

    wait(2s)
    for tab in tabs {
      expect shows_a_bearing(tab) and not tab.is_visible("Hide the true bearings")
    }

    _ = open_next_group(hal, id)
    wait(2s)
    for tab in tabs { ask_for_bearings(tab) }
  })
}

test "asking counts for one visit to one tab, while one group is open" with test_tabs {
  play(() => {
    (hal, _, id) = ann_answers()
    close_round(hal, id)
    second_id = open_next_group(hal, id)
    tab = hal.open_tab("/rounds/{id}")
    for name in ["Spokes", "Landmarks", "Rankings", "Spokes"] {
      tab.click(name)
      if name != "Rankings" { ask_for_bearings(tab) }
    }

    tab.click("Hide the true bearings")
    ask_for_bearings(tab)

    // This tab never sees the time between the two groups.
    tab.set_network(:offline)
    close_round(hal, second_id)
    _ = open_next_group(hal, id)
    tab.set_network(:ok)
    wait(45s)
    ask_for_bearings(tab)
  })
}

// How the host's tab comes to a screen that it had been at before the group was opened.
type Return = never_left | from_the_background | by_back_with_no_reply | by_reload

test "no screen of a series shows an open group's bearings unasked, however its host returns to it"
    with test_tabs {
  set_time_limit(5m)
  play(() => {
    (hal, _, id) = ann_answers()
    close_round(hal, id)
    second_id = open_next_group(hal, id)
    _ = player("Dee", second_id, [350, 80, 170])
    close_round(hal, second_id)
    (third_id, opener) = (hal.send(Server.series.run_again(id)), hal.open_tab("/"))

    // A closed group no longer links to its form, but the browser's history does.
    addresses = addresses_from(opener, "/", within: "/rounds/")
      + ["/rounds/{id}/edit", "/rounds/{second_id}/edit"]
    (way, tabs) = (each(Return.all), addresses.map(address => hal.open_tab(address)))

    // Each closed group's Spokes, Landmarks and overall Landmarks, and the original's form.
    expect tabs.count(tab => shows_a_bearing(tab)) == 2 * 3 + 1
    for tab in tabs {
      if tab.is_visible("Show the true bearings") { tab.click("Show the true bearings") }
      if way is :from_the_background { tab.hide() }
      if way is :by_back_with_no_reply { tab.click("Account") }
    }

    opener.visit("/rounds/{third_id}")
    for button in ["Open the round", "Open it"] { opener.click(button) }
    wait(3s)
    if way is :from_the_background | :by_back_with_no_reply { opener.set_network(:offline) }
    for tab in tabs {
      match way {
        :never_left => {}
        :from_the_background => tab.show()
        :by_back_with_no_reply => tab.back()
        :by_reload => tab.reload()
      }

      expect not shows_a_bearing(tab)
    }
  })
}

test "a series' host is told which group is open, even as a contestant, and nobody else is" {
  play(() => {
    Room { id, hal, hal_id, ann, .. } = first_group()
    (next_id, admin) = (hal.send(Server.series.run_again(id)), signed_in("admin"))
    _ = open_city_as(hal, "Town")
    expect hal.send(Server.series.open_group(id)) is none
    open_round(hal, next_id)
    admin.send(Server.people.set_role(hal_id, :contestant))
    for round_id in [copy id, copy next_id] {
      expect hal.send(Server.series.open_group(round_id)) == next_id
      for other in [copy ann, copy admin] {
        expect other.send(Server.series.open_group(round_id)) is none
      }
    }
  })
}

// ## Copies

type InPlay = open_round | next_groups_draft | earlier_group

test "a copy hides bearings that are being played for, until the host asks" with test_tabs {
  play(() => {
    Room { id, hal, .. } = Room()
    copied = each(InPlay.all)
    if copied is not :open_round { close_round(hal, id) }
    if copied is :earlier_group { _ = open_next_group(hal, id) }
    tab = begin_copy(
      hal,
      if copied is :next_groups_draft { hal.send(Server.series.run_again(id)) } else { id },
    )
    expect tab.value("Landmark 3") == "Tower" and not shows_a_bearing(tab)
    expect tab.is_disabled("Add a landmark")
    if each(false, true) {
      tab.click("Show the true bearings")
      expect landmarks_in_form(tab) == campus_landmarks
    }

    copy_id = save_form(tab)
    expect saved_landmarks(hal, copy_id) == campus_landmarks and not shows_a_bearing(tab)
    tab.click("Show the true bearings")
    expect spokes_drawn(tab, "truth") == campus_spokes
  })
}

test "a copy's form hides its bearings when the original is opened, and at each visit"
    with test_tabs {
  play(() => {
    (Room { id, hal, .. }, _) = closed_campus()
    is_next_group = each(false, true)
    draft_id = if is_next_group {
      hal.send(Server.series.run_again(id))
    } else {
      save_copy(hal, id)
    }

    tab = begin_copy(hal, draft_id)
    if is_next_group { tab.click("Show the true bearings") }
    expect shows_a_bearing(tab)
    open_round(hal, draft_id)
    wait(15s)
    warning = "A bearing here isn't the same as the original's."
    expect not shows_a_bearing(tab) and not tab.is_visible(warning)

    tab.click("Show the true bearings")
    tab.type("Bearing 1", "180")
    tab.reload()
    expect not shows_a_bearing(tab) and tab.is_visible(warning)
    expect saved_landmarks(hal, save_form(tab)) == ["Gate 180", "Library 90", "Tower 180"]
  })
}

test "another host's copy hides the bearings once the next group is open, and no sooner"
    with test_tabs {
  play(() => {
    (Room { id, hal, .. }, ida) = closed_campus()
    next_id = hal.send(Server.series.run_again(id))
    tab = begin_copy(ida, id)
    expect shows_a_bearing(tab) and not shows_a_bearing(begin_copy(hal, id))
    open_round(hal, next_id)
    wait(15s)
    expect not shows_a_bearing(tab)
  })
}

test "an open round's saved copy keeps its bearings hidden in its form, and after that"
    with test_tabs {
  play(() => {
    (hal, _, id) = open_campus()
    tab = hal.open_tab("/rounds/{id}")
    for button in ["Copy to a new round", "Save as a draft", "Edit the draft"] { tab.click(button) }
    expect not shows_a_bearing(tab)
    tab.type("Title", "Campus, north")
    tab.click("Save")
    expect tab.texts(css("h1")) == ["Campus, north"]
    ask_for_bearings(tab)
    expect tab.texts(css("[aria-label=Landmarks] li"))
      == ["1 Gate 0°", "2 Library 90°", "3 Tower 180°"]

    tab.click("Edit the draft")
    ask_for_bearings(tab)
  })
}

test "nothing that an open round's saved copy leads to shows its bearings unasked" with test_tabs {
  play(() => {
    (hal, _, id) = open_campus()
    tab = hal.open_tab("/rounds/{id}/copy")
    tab.click("Save as a draft")
    saved_at = tab.address()
    addresses = addresses_from(tab, saved_at, within: saved_at.cut('?').0)
    expect addresses.size == 3  // The draft, its form and its own copy's.
    for address in addresses {
      tab.visit(address)
      expect not shows_a_bearing(tab)
      for button in ["Save", "Save as a draft", "Cancel"] {
        if not tab.is_visible(role(:button, button)) { continue }
        tab.click(button)
        expect not shows_a_bearing(tab)
        tab.visit(address)
      }
    }
  })
}

test "a saved copy hides the bearings through a reload, but not when it's reached from the list"
    with test_tabs {
  play(() => {
    (hal, _, id) = open_campus()
    tab = begin_copy(hal, id)
    tab.type("Title", "Town")
    _ = save_form(tab)
    expect not shows_a_bearing(tab)
    tab.reload()
    expect tab.is_visible("Show the true bearings") and not shows_a_bearing(tab)

    tab.click("Rounds")
    tab.click(css("a.card", showing: "Town"))
    expect spokes_drawn(tab, "truth") == campus_spokes
    expect not tab.is_visible("Hide the true bearings")
  })
}
