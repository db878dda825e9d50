// What a host is told about typing that they haven't saved.
import test_tabs { BrowserTab, css }
import server/scenarios { TestClient, kill, start, wait }
import ./campus { open_room, player, table_rows }
import ./main { play }

with scenarios

// Ann wins if Library is at 100, and Bo if it's at 90.
fn close_contest() -> (TestClient, Text) {
  (hal, _, id) = open_room()
  _ = (player("Ann", id, [0, 100, 180]), player("Bo", id, [0, 90, 180]))
  (hal, id)
}

fn correct_library(tab: BrowserTab) {
  tab.click("Correct a bearing")
  tab.click("Show the true bearings")
  tab.type("Bearing 2", "100")
}

fn shows_library(tab: BrowserTab) -> Bool {
  (_, below_address) = tab.screen().cut('\n')
  shown = below_address else panic("a screen shows more than its address")
  shown.contains("90") or shown.contains("100") or tab.count(css(".spoke")) > 0
}

const warning = "may be unsaved"

// Whether an open round's screen warns of a correction. The question at the close has to agree, and
// neither may show a bearing.
fn is_warned(tab: BrowserTab) -> Bool {
  on_screen = tab.has_text(css("main"), warning)
  tab.click("Close and show results")
  expect tab.has_text(css("dialog"), warning) == on_screen and not shows_library(tab)
  tab.click(css("dialog button", text: "Cancel"))
  on_screen
}

fn close_by_page(tab: BrowserTab) -> List<Text> {
  tab.click("Close and show results")
  tab.click("Close it")
  table_rows(tab, "As pointed")
}

test "a correction that an outage stopped is mentioned until it's saved, and then counts"
    with test_tabs {
  play(() => {
    (hal, id) = close_contest()
    first = hal.open_tab("/rounds/{id}")
    correct_library(first)
    kill()
    first.click("Save")
    wait(2s)
    first.close()
    start([])

    tab = hal.open_tab("/rounds/{id}")
    expect is_warned(tab)
    tab.click("Correct a bearing")
    tab.click("Save")
    expect not is_warned(tab)
    expect close_by_page(tab) == ["1 Ann 0°", "2 Bo 10°"]
  })
}

test "a correction that's left by Back is mentioned until it's canceled, and doesn't stop the close"
    with test_tabs {
  play(() => {
    (hal, id) = close_contest()
    tab = hal.open_tab("/rounds/{id}")
    correct_library(tab)
    tab.back()
    expect is_warned(tab)
    is_canceled = each(false, true)
    if is_canceled {
      tab.click("Correct a bearing")
      tab.click("Cancel")
      expect not is_warned(tab)
    }

    expect close_by_page(tab) == ["1 Bo 0°", "2 Ann 10°"]
    expect tab.has_text(css("main"), warning) == not is_canceled
  })
}
