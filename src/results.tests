import calls { Edit }
import csv
import test_tabs { BrowserTab, css }
import server/scenarios { becomes_true, kill, start, wait }
import ./account { signed_in }
import ./actions { close_round, open_next_group, player, rename }
import ./campus { open_campus }
import ./city { city_plan, city_spokes, open_city, played_city }
import ./main { play }
import ./answers
import ./plans
import ./rounds
import ./screens { spokes_drawn, spreadsheet_rows, table_rows }

with scenarios

fn summary(entry: Entry) -> Text {
  Standing { score, place, turned_place } = entry.standing else return "{entry.name} isn't ranked"
  "{entry.name} #{place} {score.error}, turned {score.turn} #{turned_place} {score.turned_error}"
}

test "those who finished are ranked twice, and a restart changes nothing" {
  play(() => {
    (_, id) = played_city()
    kill()
    start([])
    results = signed_in("Abe").send(Server.rounds.get(id)).results else panic("it's closed")
    expect results.truths == [350, 100, 200, 20]
    expect results.entries.map(summary) == [
      "Abe isn't ranked",
      "Ann #1 42, turned 0 #2 42",
      "Bo #3 364, turned -90 #1 4",
      "Cy #2 200, turned 0 #3 200",
      "Di #4 480, turned 70 #3 200",
    ]

    expect results.entries[0].guesses == [some(351), some(100), none, none]
  })
}

test "a corrected bearing and a changed answer are the ones that are scored" {
  play(() => {
    (hal, id) = open_city()
    (ann, _) = (player("Ann", id, [350, 100, 250, 50]), player("Bo", id, [350, 100, 200, 20]))
    plan = hal.send(Server.plans.get(id))
    _ = hal.send(Server.plans.update(id, Edit.of(plan, city_plan(tower: 50))))
    _ = ann.send(Server.answers.save(id, 2, Edit<Bearing?>.of(250, 205)))
    close_round(hal, id)
    expect ann.send(Server.rounds.get(id)).results?.entries.map(summary)
      == some(["Ann #1 5, turned 0 #1 5", "Bo #2 30, turned 0 #2 30"])
  })
}

test "there are no results until the close, even for the host" {
  play(() => {
    (hal, id) = open_city()
    ann = player("Ann", id, [10, 20, 30, 40])
    for person in [copy hal, copy ann] { expect person.send(Server.rounds.get(id)).results is none }
    close_round(hal, id)
    expect ann.send(Server.rounds.get(id)).results?.entries.map(it => it.is_me) == some([true])
  })
}

// ## Through the page

test "both rankings show each person's place and error, and what caused it" with test_tabs {
  play(() => {
    (_, id) = played_city()
    tab = signed_in("Bo").open_tab("/rounds/{id}")
    tab.click("Rankings")
    expect tab.texts(css(".winners > div"))
      == ["Best as pointed Ann 42° of error in all", "Best after turning Bo 4° of error in all"]

    expect table_rows(tab, "As pointed")
      == ["1 Ann 42°", "2 Cy 200°", "3 Bo (you) 364°", "4 Di 480°"]
    expect table_rows(tab, "After turning") == [
      "1 Bo (you) 4° 90° left Turned around",
      "2 Ann 42° 0° Well oriented",
      "3 Cy 200° 0° Layout mixed up",
      "3 Di 200° 70° right Turned and mixed up",
    ]

    dis_bar = "[aria-label='200° from the layout, 280° from being turned around']"
    expect tab.attribute(css("{dis_bar} .layout"), "style") == "width: 41%;"
    expect tab.attribute(css("{dis_bar} .turn"), "style") == "width: 58%;"
    tab.hover(css(dis_bar))
    wait(1s)
    expect tab.texts(css("[role=tooltip]"))
      == ["200° from the layout, 280° from being turned around"]
    expect tab.is_visible("Not ranked, because they didn't finish: Abe.")

    tab.click(css("table[aria-label='As pointed'] a", text: "Cy"))
    expect tab.texts(css(".diagnosis h2")) == ["Layout mixed up"]
  })
}

// Returns the host's tab, once P01, P02 and so on have each missed Gate by their own number.
fn rankings_of(count: Int) -> BrowserTab {
  (hal, _, id) = open_campus()
  for number in 1..=count { _ = player("P{number.zero_pad(2)}", id, [number, 90, 180]) }
  close_round(hal, id)
  hal.open_tab("/rounds/{id}")
}

test "each ranking shows 25 rows, and turns its own pages" with test_tabs {
  play(() => {
    tab = rankings_of(26)
    first_page = table_rows(tab, "After turning")
    expect table_rows(tab, "As pointed").size == 25 and first_page.size == 25
    tab.click(css("[aria-label='Pages of the first ranking'] [aria-label='Next page']"))
    expect table_rows(tab, "As pointed") == ["26 P26 26°"]
    expect table_rows(tab, "After turning") == first_page
  })
}

test "the rankings have buttons for paging only above ten rows" with test_tabs {
  play(() => {
    count = each(10, 11)
    tab = rankings_of(count)
    for which in ["first", "second"] {
      expect tab.count(css("[aria-label='Pages of the {which} ranking']")) == count - 10
    }
  })
}

test "results appear by themselves at the close, and a shared win names both" with test_tabs {
  play(() => {
    (hal, id) = open_city()
    _ = player("Bo", id, [350, 100, 200, 20])
    tab = player("Ann", id, [350, 100, 200, 20]).open_tab("/rounds/{id}")
    close_round(hal, id)
    expect becomes_true(15s, () => tab.is_visible("Closed"))
    tab.click("Rankings")
    expect tab.texts(css(".winners > div"))[0] == "Best as pointed Ann and Bo 0° of error in all"
  })
}

test "a contestant sees their spokes beside the true ones, and turns them" with test_tabs {
  play(() => {
    (_, id) = played_city()
    tab = signed_in("Bo").open_tab("/rounds/{id}")
    expect spokes_drawn(tab, "truth") == city_spokes
    expect spokes_drawn(tab, "guess") == ["1 at 80", "2 at 190", "3 at 294", "4 at 110"]
    expect tab.texts(css("output")) == ["Not turned: 364° of error"]

    // The arc runs counterclockwise, from 80° to 350°.
    expect tab.attribute(css(".guess[data-number='1'] .miss"), "d")
      == "M 120.1 -21.2 A 122 122 0 0 0 -21.2 -120.1"

    tab.click("Best turn")
    wait(1s)
    expect spokes_drawn(tab, "guess") == ["1 at 350", "2 at 100", "3 at 204", "4 at 20"]
    expect spokes_drawn(tab, "truth") == city_spokes
    expect tab.texts(css("output")) == ["Turned 90° left: 4° of error"]
    tab.type("Try another turn", "10")
    expect tab.texts(css("output")) == ["Turned 10° right: 404° of error"]
  })
}

fn center_of(tab: BrowserTab, selector: Str) -> Text {
  "{tab.attribute(css(selector), "cx") else "?"}, {tab.attribute(css(selector), "cy") else "?"}"
}

test "each number sits at the end of its spoke, and pointing at its row picks it out"
    with test_tabs {
  play(() => {
    (_, id) = played_city()
    tab = signed_in("Ann").open_tab("/rounds/{id}")

    // The Library is at 100°, where labels are 182 from the center. Ann pointed due east.
    expect center_of(tab, ".truth[data-number='2'] circle") == "179.2, 31.6"
    expect center_of(tab, ".guess[data-number='2'] circle") == "99, 0"
    tab.hover(css("tbody tr", showing: "Library"))
    expect tab.texts(css(".truth:not(.faded) text, .guess:not(.faded) text")) == ["2", "2"]
  })
}

test "someone with only a keyboard picks out a landmark's spokes" with test_tabs {
  play(() => {
    (_, id) = played_city()
    tab = signed_in("Ann").open_tab("/rounds/{id}")
    tab.focus("Try another turn")
    for _ in 0..3 { tab.press("tab") }  // To the table, and then to its second row.
    expect tab.texts(css(".truth:not(.faded) text, .guess:not(.faded) text")) == ["2", "2"]
  })
}

// The spokes that have faded, and the tooltip that has appeared.
fn brought_out(tab: BrowserTab) -> List<Text> {
  wait(1s)
  tab.texts(css(".faded, [role=tooltip]"))
}

test "whatever pointing at a row of the results shows, the Tab key shows too" with test_tabs {
  play(() => {
    (_, id) = played_city()
    (part, in_row) = each(("rankings", "[data-tip]"), ("spokes", "td:last-child"))
    tab = signed_in("Ann").open_tab("/rounds/{id}?tab={part}")
    by_keyboard = List.filled_by(40, _ => {
      tab.press("tab")
      brought_out(tab)
    })

    tab.reload()
    for row in 1..=4 {
      tab.hover(css("tbody tr:nth-child({row}) {in_row}"))
      by_mouse = brought_out(tab)
      expect not by_mouse.is_empty() and by_keyboard.has(by_mouse)
    }
  })
}

test "one person's turn isn't carried over to the next" with test_tabs {
  play(() => {
    (_, id) = played_city()
    tab = signed_in("Bo").open_tab("/rounds/{id}")
    tab.click("Best turn")
    wait(1s)
    tab.type("Whose answers", "Cy")
    expect spokes_drawn(tab, "guess") == ["1 at 350", "2 at 200", "3 at 100", "4 at 20"]
  })
}

test "each person's verdict and misses are spelled out" with test_tabs {
  play(() => {
    (hal, id) = played_city()
    tab = hal.open_tab("/rounds/{id}")
    tab.click("Spokes")
    expect tab.has_text(css(".diagnosis"), "missed by 11° on average. No turn improves on that.")
    expect table_rows(tab, "Each landmark")[0] == "1 Bridge 350° 2° 12° right 12° right"

    tab.type("Whose answers", "Di")
    expect tab.texts(css(".diagnosis h2")) == ["Turned and mixed up"]
    expect tab.has_text(css(".diagnosis"), "120° on average. Turned 70° right, they miss by 50°.")
    expect tab.texts(css(".diagnosis .stats > div"))
      == ["As pointed 4th 480° in all", "After turning 3rd 200° in all"]
    expect table_rows(tab, "Each landmark") == [
      "1 Bridge 350° 280° 70° left 0°",
      "2 Library 100° 290° 170° left 100° left",
      "3 Station 200° 30° 170° left 100° left",
      "4 Tower 20° 310° 70° left 0°",
    ]
  })
}

test "someone who didn't finish still sees the spokes that they gave" with test_tabs {
  play(() => {
    (_, id) = played_city()
    tab = signed_in("Abe").open_tab("/rounds/{id}")
    expect tab.is_visible("Not ranked") and not tab.is_visible("Best turn")
    expect spokes_drawn(tab, "guess") == ["1 at 351", "2 at 100"]
    expect table_rows(tab, "Each landmark")[1..3]
      == ["2 Library 100° 100° 0° –", "3 Station 200° – – –"]
  })
}

test "a round that nobody played says so" with test_tabs {
  play(() => {
    (hal, id) = open_city()
    close_round(hal, id)
    tab = hal.open_tab("/rounds/{id}")
    expect tab.has_text(css("main"), "Nobody answered every landmark.")
    tab.click("Spokes")
    expect tab.is_visible("Nobody played this round.")
    tab.click("Landmarks")
    expect tab.texts(css(".crowds p")) == ["At 350°", "At 100°", "At 200°", "At 20°"]
  })
}

test "each landmark shows how far off the ranked contestants were" with test_tabs {
  play(() => {
    (hal, id) = played_city()
    tab = hal.open_tab("/rounds/{id}?tab=landmarks")
    expect tab.texts(css(".crowds :is(p, .badge)")) == [
      "At 350°, missed by 43° on average",
      "At 100°, missed by 93° on average",
      "At 200°, missed by 95° on average",
      "Hardest",
      "At 20°, missed by 41° on average",
      "Easiest",
    ]

    bridge = "[aria-label='Guesses for Bridge']"
    expect tab.attribute(css("{bridge} .spoke"), "transform") == "rotate(350)"
    expect tab.count(css("{bridge} .vote")) == 4
    expect tab.count(css("{bridge} .vote[transform='rotate(280)']")) == 1

    tab.click("After turning")
    expect tab.texts(css(".crowds p"))[0] == "At 350°, missed by 3° on average"
    expect tab.count(css("{bridge} .vote[transform='rotate(350)']")) == 3
  })
}

test "landmarks that tie are all the hardest, or all the easiest" with test_tabs {
  play(() => {
    (hal, _, id) = open_campus()
    _ = player("Ann", id, [10, 100, 180])
    close_round(hal, id)
    tab = hal.open_tab("/rounds/{id}?tab=landmarks")
    expect tab.texts(css(".crowds :is(p, .badge)")) == [
      "At 0°, missed by 10° on average", "Hardest",
      "At 90°, missed by 10° on average", "Hardest",
      "At 180°, missed by 0° on average", "Easiest",
    ]

    tab.click("After turning")
    expect tab.texts(css(".crowds :is(p, .badge)")) == [
      "At 0°, missed by 0° on average", "Easiest",
      "At 90°, missed by 0° on average", "Easiest",
      "At 180°, missed by 10° on average", "Hardest",
    ]
  })
}

test "the spreadsheet has a row for each answer" with test_tabs {
  play(() => {
    (hal, id) = played_city()
    tab = hal.open_tab("/rounds/{id}")
    tab.click("Download as CSV")
    file = copy tab.downloads()[0]
    rows = csv.rows(file.text(), ',').map(row => row.join("|"))
    expect file.name == "City.csv" and rows.size == 1 + 2 + 4 * 4
    expect rows[1] == "1|Abe|Bridge|350|351|1||||"
    expect rows[9] == "3|Bo|Station|200|294|94|-90|4|3|1"
  })
}

test "a name stays one cell of the spreadsheet, and is never a formula" with test_tabs {
  play(() => {
    (hal, _, id) = open_campus()
    rename(player("Ann", id, [10, 100, 190]), "=1+1")
    rename(player("Bo", id, [0]), "Lee, \"Bo\"")
    close_round(hal, id)
    rows = spreadsheet_rows(hal.open_tab("/rounds/{id}"))
    expect rows[0].contains("Contestant|Name|Landmark|")
      and rows[1..] == [
        "1|'=1+1|Gate|0|10|10|-10|0|1|1",
        "1|'=1+1|Library|90|100|10|-10|0|1|1",
        "1|'=1+1|Tower|180|190|10|-10|0|1|1",
        "2|Lee, \"Bo\"|Gate|0|0|0||||",
      ]
  })
}

// Gate is at 0, Library at 90 and Tower at 180. Each row has someone's answers, their error, their
// row of the second ranking without its place, and their verdict.
const borderline: List<(List<Bearing>, Int, Text, Text)> = [
  ([0, 150, 240], 120, "60° 60° left", "Turned around"),
  ([300, 30, 180], 120, "60° 60° right", "Turned around"),
  ([0, 120, 210], 60, "30° 30° left", "Well oriented"),
  ([0, 120, 211], 61, "31° 30° left", "Turned around"),
  ([0, 110, 225], 65, "45° 20° left", "Well oriented"),
  ([0, 111, 225], 66, "45° 21° left", "Turned around"),
  ([0, 150, 241], 121, "61° 60° left", "Layout mixed up"),
  ([31, 90, 150], 61, "61° 0°", "Layout mixed up"),
]

test "someone whose turn and average miss are both over 20° is turned around, on every screen"
    with test_tabs {
  play(() => {
    (hal, _, id) = open_campus()
    people = List.filled_by(borderline.size, i => player("P{i}", id, borderline[i].0))
    close_round(hal, id)
    close_round(hal, open_next_group(hal, id))
    (tab, overall) = (hal.open_tab("/rounds/{id}"), hal.open_tab("/rounds/{id}/overall"))
    (as_pointed, after_turning) = (table_rows(tab, "As pointed"), table_rows(tab, "After turning"))
    tab.click("Spokes")
    for i, (_, error, turned, verdict) in borderline {
      expect as_pointed.any(it => it.ends_with(" P{i} {error}°"))
      expect after_turning.any(it => it.ends_with(" P{i} {turned} {verdict}"))
      expect table_rows(overall, "After turning")
        .any(it => it.ends_with(" P{i} 1 {turned} {verdict}"))
      tab.type("Whose answers", "P{i}")
      expect tab.texts(css(".diagnosis h2")) == [copy verdict]
      expect table_rows(people[i].open_tab("/"), "Past rounds")[0].ends_with(verdict)
    }
  })
}
