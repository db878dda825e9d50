// Keeping true bearings off the host's screen while a group is in the room.
import test_tabs { BrowserTab, css }
import server/scenarios { TestClient, wait }
import ./account { signed_in }
import ./campus { close_round, open_next_group, open_room, player, spokes_drawn, table_rows }
import ./hosting
import ./main { play }
import ./series

with scenarios

// The compass's own labels have no 90 or 180.
fn shows_a_bearing(tab: BrowserTab) -> Bool {
  (_, below_address) = tab.screen().cut('\n')
  shown = below_address else panic("a screen shows more than its address")
  shown.contains("90") or shown.contains("180") or tab.count(css(".spoke")) > 0
}

// Checks that the screen waits to be asked, and asks.
fn ask_for_bearings(tab: BrowserTab) {
  expect not shows_a_bearing(tab)
  tab.click("Show the true bearings")
  expect shows_a_bearing(tab)
}

// Returns Hal, Ann and the id of Campus, which is open.
fn ann_answers() -> (TestClient, TestClient, Text) {
  (hal, _, id) = open_room()
  (hal, player("Ann", id, [10, 100, 190]), id)
}

test "Back doesn't show an open group's bearings, on an earlier group's tabs or in its form"
    with test_tabs {
  play(() => {
    (hal, _, id) = ann_answers()
    tab = hal.open_tab("/rounds/{id}")
    for button in ["Correct a bearing", "Cancel", "Close and show results", "Close it"] {
      tab.click(button)
    }

    tab.click(each("Spokes", "Landmarks"))
    expect shows_a_bearing(tab)
    for button in ["Run it again", "Open the round", "Open it"] { tab.click(button) }
    tab.back()
    ask_for_bearings(tab)
    tab.reload()
    ask_for_bearings(tab)
    tab.click("Rankings")
    expect table_rows(tab, "As pointed") == ["1 Ann 30°"]

    tab.back()
    expect tab.address() == "/rounds/{id}/edit"
    ask_for_bearings(tab)
  })
}

test "a series' tabs wait for its host while a group is open, and only then" with test_tabs {
  play(() => {
    (hal, ann, id) = ann_answers()
    close_round(hal, id)
    left_showing = hal.open_tab("/rounds/{id}?tab=spokes")
    second_id = hal.send(Server.series.run_again(id))
    wait(2s)
    expect shows_a_bearing(left_showing)
    hal.send(Server.hosting.open(campus.seen_by(hal, second_id)))
    wait(2s)
    ask_for_bearings(left_showing)
    expect spokes_drawn(ann.open_tab("/rounds/{id}"), "truth") == ["1 at 0", "2 at 90", "3 at 180"]
    expect shows_a_bearing(signed_in("admin").open_tab("/rounds/{id}?tab=landmarks"))
    expect campus.spreadsheet_rows(hal.open_tab("/rounds/{id}")).size == 1 + 3

    _ = player("Dee", second_id, [350, 80, 170])
    close_round(hal, second_id)
    tabs = [
      "{id}?tab=landmarks",
      "{second_id}?tab=spokes",
      "{second_id}?tab=landmarks",
      "{id}/overall?tab=landmarks",
    ].map(path => hal.open_tab("/rounds/{path}")) + [left_showing]

    wait(2s)
    for tab in tabs {
      expect shows_a_bearing(tab) and not tab.is_visible("Hide the true bearings")
    }

    _ = open_next_group(hal, id)
    wait(2s)
    for tab in tabs { ask_for_bearings(tab) }
  })
}

test "an open round's saved copy keeps its bearings hidden in its form, and after that"
    with test_tabs {
  play(() => {
    (hal, _, id) = open_room()
    tab = hal.open_tab("/rounds/{id}")
    for button in ["Copy to a new round", "Save as a draft", "Edit the draft"] { tab.click(button) }
    expect not shows_a_bearing(tab)
    tab.type("Title", "Campus, north")
    tab.click("Save")
    expect tab.texts(css("h1")) == ["Campus, north"]
    ask_for_bearings(tab)
    expect tab.texts(css("[aria-label=Landmarks] li"))
      == ["1 Gate 0°", "2 Library 90°", "3 Tower 180°"]

    tab.click("Edit the draft")
    ask_for_bearings(tab)
  })
}
