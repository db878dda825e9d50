// The round that README.md walks through, with every step taken on the page.
import test_tabs { css }
import server/scenarios { becomes_true }
import ./account { joined }
import ./main { play }
import ./people { invited }
import ./screens { table_rows, type_landmark }

test "a host makes Campus, three people answer it, and the close ranks them twice"
    with scenarios, test_tabs {
  play(() => {
    host = invited("Hal", :host).0.open_tab("/")
    host.click("New round")
    host.type("Title", "Campus")
    type_landmark(host, 1, "Tower", "180")
    type_landmark(host, 2, "Gate", "359")
    type_landmark(host, 3, "Library", "90")
    for button in ["Save as a draft", "Open the round", "Open it"] { host.click(button) }

    for (name, angles) in [("Ann", [1, 92, 182]), ("Bo", [89, 180, 275]), ("Cy", [359, 180, 90])] {
      sheet = joined(name).open_tab("/")
      sheet.click(css("a.card", showing: "Start pointing"))
      for i, landmark in ["Gate", "Library", "Tower"] {
        expect sheet.texts(css("form h2")) == [landmark]
        sheet.type("Angle on the dial", "{angles[i]}")
        sheet.click("Save and go on")
      }
    }

    expect becomes_true(15s, () => host.is_visible("3 of 3 finished"))
    for button in ["Close and show results", "Close it"] { host.click(button) }
    expect table_rows(host, "As pointed") == ["1 Ann 6°", "2 Cy 180°", "3 Bo 275°"]
    expect table_rows(host, "After turning") == [
      "1 Ann 0° 2° left Well oriented",
      "2 Bo 5° 90° left Turned around",
      "3 Cy 180° 0° Layout mixed up",
    ]
  })
}
