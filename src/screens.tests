// Reading and using a tab in a scene.
import csv
import test_tabs { BrowserTab, css, role }
import server/scenarios { TestClient }
import ../share/angles { Bearing }

// ## Results

pub fn table_rows(tab: BrowserTab, label: Str) -> List<Text> {
  tab.texts(css("table[aria-label='{label}'] tbody tr"))
}

// Downloads the CSV file, and returns its rows with a bar between the cells.
pub fn spreadsheet_rows(tab: BrowserTab) -> List<Text> {
  tab.click("Download as CSV")
  file = copy tab.downloads().last() else panic("nothing was downloaded")
  csv.rows(file.text(), ',').map(row => row.join("|"))
}

// ## Bearings

// Reads a compass's spokes of one kind, "truth" or "guess", each as in "2 at 100".
pub fn spokes_drawn(tab: BrowserTab, kind: Str) -> List<Text> {
  tab.texts(css("g.{kind} text")).map(number => {
    spoke = css("g.{kind}[data-number='{number}'] .spoke")
    rotation = tab.attribute(spoke, "transform") else ""
    "{number} at {rotation.replace("rotate(", "").replace(")", "")}"
  })
}

// For a round all of whose bearings `shows_a_bearing` can find in a screen's text.
pub const telltale_bearings: List<Bearing> = [347, 113, 209, 251]

// Those, Campus's Library and Tower, and the 100 that the scenes correct Library to. No other
// figure on a host's screens has these digits, not even the compass's labels.
const sought_bearings: List<Bearing> = telltale_bearings + [90, 180, 100]

// Whether it shows one as a figure, or draws any spoke.
pub fn shows_a_bearing(tab: BrowserTab) -> Bool {
  (_, below_address) = tab.screen().cut('\n')
  shown = below_address else panic("a screen shows more than its address")
  sought_bearings.any(it => shown.contains("{it}")) or tab.count(css(".spoke")) > 0
}

// ## Links

// The second ranking repeats the first one's links.
const links = "a[href]:not([aria-label='After turning'] a)"

// Every address under `within` that links, menus and tabs lead to from `start`.
pub fn addresses_from(tab: BrowserTab, start: Str, within: Str = "/") -> List<Text> {
  var addresses: List<Text> = [start], visited = 0
  while visited < addresses.size {
    tab.visit(addresses[visited])
    visited += 1
    if tab.is_visible("More") { tab.click("More") }
    linked = tab.texts(css(links)).map(label => {
      target = tab.attribute(css(links, text: label), "href") else panic("it's a link")
      if target.starts_with("?") { "{tab.address().cut('?').0}{target}" } else { target }
    })

    tab.press("escape")
    tabbed = tab.texts(role(:tab)).map(label => {
      tab.click(role(:tab, label))
      tab.address()
    })

    for address in linked + tabbed {
      is_new = address.starts_with(within) and not addresses.has(address)
      if is_new and not address.contains("person=") { addresses.push(address) }
    }
  }

  addresses
}

// ## A round's form

pub fn begin_copy(host: TestClient, id: Str) -> BrowserTab {
  tab = host.open_tab("/rounds/{id}")
  tab.click("Copy to a new round")
  tab
}

pub fn type_landmark(tab: BrowserTab, number: Int, name: Str, bearing: Str) {
  tab.type("Landmark {number}", name)
  tab.type("Bearing {number}", bearing)
}

pub fn landmarks_in_form(tab: BrowserTab) -> List<Text> {
  List.filled_by(tab.count(css(".landmark-row")), i => {
    "{tab.value("Landmark {i + 1}")} {tab.value("Bearing {i + 1}")}"
  })
}

// Returns the new draft's id.
pub fn save_form(tab: BrowserTab) -> Text {
  tab.click("Save as a draft")
  expect tab.is_visible("Draft")
  tab.address().cut('?').0.replace("/rounds/", "")
}

// Starts from Campus's screen, while it's open.
pub fn correct_library(tab: BrowserTab) {
  tab.click("Correct a bearing")
  tab.click("Show the true bearings")
  tab.type("Bearing 2", "100")
}
