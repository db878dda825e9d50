// Keeping true bearings off the host's screen while a group is in the room.
import test_tabs { BrowserTab, css, role }
import server/scenarios { TestClient, wait }
import ./account { signed_in }
import ./actions { close_round, open_next_group, open_round, player }
import ./campus { Room, campus_spokes, first_group, open_campus }
import ./city { drafted_city, open_city_as }
import ./hosting
import ./main { play }
import ./people
import ./screens { addresses_from, shows_a_bearing, spokes_drawn, spreadsheet_rows, table_rows }
import ./series

with scenarios

// Checks that the screen waits to be asked, and asks.
fn ask_for_bearings(tab: BrowserTab) {
  expect not shows_a_bearing(tab)
  tab.click("Show the true bearings")
  expect shows_a_bearing(tab)
}

// Returns Hal, Ann and the id of Campus, which is open.
fn ann_answers() -> (TestClient, TestClient, Text) {
  (hal, _, id) = open_campus()
  (hal, player("Ann", id, [10, 100, 190]), id)
}

test "Back doesn't show an open group's bearings, on an earlier group's tabs or in its form"
    with test_tabs {
  play(() => {
    (hal, _, id) = ann_answers()
    tab = hal.open_tab("/rounds/{id}")
    for button in ["Correct a bearing", "Cancel", "Close and show results", "Close it"] {
      tab.click(button)
    }

    tab.click(each("Spokes", "Landmarks"))
    expect shows_a_bearing(tab)
    for button in ["Run it again", "Open the round", "Open it"] { tab.click(button) }
    tab.back()
    ask_for_bearings(tab)
    tab.reload()
    ask_for_bearings(tab)
    tab.click("Rankings")
    expect table_rows(tab, "As pointed") == ["1 Ann 30°"]

    tab.back()
    expect tab.address() == "/rounds/{id}/edit"
    ask_for_bearings(tab)
  })
}

test "a series' tabs wait for its host while a group is open, and only then" with test_tabs {
  play(() => {
    (hal, ann, id) = ann_answers()
    close_round(hal, id)
    left_showing = hal.open_tab("/rounds/{id}?tab=spokes")
    second_id = hal.send(Server.series.run_again(id))
    wait(2s)
    expect shows_a_bearing(left_showing)
    open_round(hal, second_id)
    wait(2s)
    ask_for_bearings(left_showing)
    expect spokes_drawn(ann.open_tab("/rounds/{id}"), "truth") == campus_spokes
    expect shows_a_bearing(signed_in("admin").open_tab("/rounds/{id}?tab=landmarks"))
    expect spreadsheet_rows(hal.open_tab("/rounds/{id}")).size == 1 + 3

    _ = player("Dee", second_id, [350, 80, 170])
    close_round(hal, second_id)
    tabs = [
      "{id}?tab=landmarks",
      "{second_id}?tab=spokes",
      "{second_id}?tab=landmarks",
      "{id}/overall?tab=landmarks",
    ].map(path => hal.open_tab("/rounds/{path}")) + [left_showing]

    wait(2s)
    for tab in tabs {
      expect shows_a_bearing(tab) and not tab.is_visible("Hide the true bearings")
    }

    _ = open_next_group(hal, id)
    wait(2s)
    for tab in tabs { ask_for_bearings(tab) }
  })
}

test "an open round's saved copy keeps its bearings hidden in its form, and after that"
    with test_tabs {
  play(() => {
    (hal, _, id) = open_campus()
    tab = hal.open_tab("/rounds/{id}")
    for button in ["Copy to a new round", "Save as a draft", "Edit the draft"] { tab.click(button) }
    expect not shows_a_bearing(tab)
    tab.type("Title", "Campus, north")
    tab.click("Save")
    expect tab.texts(css("h1")) == ["Campus, north"]
    ask_for_bearings(tab)
    expect tab.texts(css("[aria-label=Landmarks] li"))
      == ["1 Gate 0°", "2 Library 90°", "3 Tower 180°"]

    tab.click("Edit the draft")
    ask_for_bearings(tab)
  })
}

test "a series' host is told which group is open, even as a contestant, and nobody else is" {
  play(() => {
    Room { id, hal, hal_id, ann, .. } = first_group()
    (next_id, admin) = (hal.send(Server.series.run_again(id)), signed_in("admin"))
    _ = open_city_as(hal, "Town")
    expect hal.send(Server.series.open_group(id)) is none
    open_round(hal, next_id)
    admin.send(Server.people.set_role(hal_id, :contestant))
    for round_id in [copy id, copy next_id] {
      expect hal.send(Server.series.open_group(round_id)) == next_id
      for other in [copy ann, copy admin] {
        expect other.send(Server.series.open_group(round_id)) is none
      }
    }
  })
}

// How the host's tab comes to a screen that it had been at before the group was opened.
type Return = never_left | from_the_background | by_back_with_no_reply | by_reload

test "no screen of a series shows an open group's bearings unasked, however its host returns to it"
    with test_tabs {
  set_time_limit(5m)
  play(() => {
    (hal, _, id) = ann_answers()
    close_round(hal, id)
    second_id = open_next_group(hal, id)
    _ = player("Dee", second_id, [350, 80, 170])
    close_round(hal, second_id)
    (third_id, opener) = (hal.send(Server.series.run_again(id)), hal.open_tab("/"))

    // A closed group no longer links to its form, but the browser's history does.
    addresses = addresses_from(opener, "/", within: "/rounds/")
      + ["/rounds/{id}/edit", "/rounds/{second_id}/edit"]
    (way, tabs) = (each(Return.all), addresses.map(address => hal.open_tab(address)))

    // Each closed group's Spokes, Landmarks and overall Landmarks, and the original's form.
    expect tabs.count(tab => shows_a_bearing(tab)) == 2 * 3 + 1
    for tab in tabs {
      if tab.is_visible("Show the true bearings") { tab.click("Show the true bearings") }
      if way is :from_the_background { tab.hide() }
      if way is :by_back_with_no_reply { tab.click("Account") }
    }

    opener.visit("/rounds/{third_id}")
    for button in ["Open the round", "Open it"] { opener.click(button) }
    wait(3s)
    if way is :from_the_background | :by_back_with_no_reply { opener.set_network(:offline) }
    for tab in tabs {
      match way {
        :never_left => {}
        :from_the_background => tab.show()
        :by_back_with_no_reply => tab.back()
        :by_reload => tab.reload()
      }

      expect not shows_a_bearing(tab)
    }
  })
}

test "Back doesn't show a draft's bearings if it has been opened on another device" with test_tabs {
  play(() => {
    (hal, id) = drafted_city()
    tab = hal.open_tab("/rounds/{id}{each("", "/edit", "/copy")}")
    expect shows_a_bearing(tab)
    tab.click("Account")
    open_round(hal, id)
    tab.set_network(:offline)
    tab.back()
    expect not shows_a_bearing(tab)
  })
}

test "nothing that an open round's saved copy leads to shows its bearings unasked" with test_tabs {
  play(() => {
    (hal, _, id) = open_campus()
    tab = hal.open_tab("/rounds/{id}/copy")
    tab.click("Save as a draft")
    saved_at = tab.address()
    addresses = addresses_from(tab, saved_at, within: saved_at.cut('?').0)
    expect addresses.size == 3  // The draft, its form and its own copy's.
    for address in addresses {
      tab.visit(address)
      expect not shows_a_bearing(tab)
      for button in ["Save", "Save as a draft", "Cancel"] {
        if not tab.is_visible(role(:button, button)) { continue }
        tab.click(button)
        expect not shows_a_bearing(tab)
        tab.visit(address)
      }
    }
  })
}

test "asking counts for one visit to one tab, while one group is open" with test_tabs {
  play(() => {
    (hal, _, id) = ann_answers()
    close_round(hal, id)
    second_id = open_next_group(hal, id)
    tab = hal.open_tab("/rounds/{id}")
    for name in ["Spokes", "Landmarks", "Rankings", "Spokes"] {
      tab.click(name)
      if name != "Rankings" { ask_for_bearings(tab) }
    }

    tab.click("Hide the true bearings")
    ask_for_bearings(tab)

    // This tab never sees the time between the two groups.
    tab.set_network(:offline)
    close_round(hal, second_id)
    _ = open_next_group(hal, id)
    tab.set_network(:ok)
    wait(45s)
    ask_for_bearings(tab)
  })
}

test "a late answer about the open group doesn't take a bearing's field from a host who asked"
    with test_tabs {
  play(() => {
    (hal, _, id) = open_campus()
    tab = hal.open_tab("/")
    tab.set_network(:late_reply(2s), only: "series/open_group")
    tab.visit("/rounds/{id}/edit")
    ask_for_bearings(tab)
    wait(5s)
    expect tab.value("Bearing 2") == "90"
  })
}
