// Reading what a tab shows in a scene.
import csv
import test_tabs { BrowserTab, css }

pub fn table_rows(tab: BrowserTab, label: Str) -> List<Text> {
  tab.texts(css("table[aria-label='{label}'] tbody tr"))
}

// Downloads the CSV file, and returns its rows with a bar between the cells.
pub fn spreadsheet_rows(tab: BrowserTab) -> List<Text> {
  tab.click("Download as CSV")
  file = copy tab.downloads().last() else panic("nothing was downloaded")
  csv.rows(file.text(), ',').map(row => row.join("|"))
}

// Reads a compass's spokes of one kind, "truth" or "guess", each as in "2 at 100".
pub fn spokes_drawn(tab: BrowserTab, kind: Str) -> List<Text> {
  tab.texts(css("g.{kind} text")).map(number => {
    spoke = css("g.{kind}[data-number='{number}'] .spoke")
    rotation = tab.attribute(spoke, "transform") else ""
    "{number} at {rotation.replace("rotate(", "").replace(")", "")}"
  })
}
