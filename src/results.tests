import test_tabs { BrowserTab, css }
import server/scenarios { becomes_true, kill, start }
import ./account { joined, signed_in }
import ./campus { close_round, open_round, played_round, player }
import ./main { play }
import ./rounds

with scenarios

fn summary(entry: Entry) -> Text {
  Standing { score, place, turned_place } = entry.standing else return "{entry.name} isn't ranked"
  "{entry.name} #{place} {score.error}, turned {score.turn} #{turned_place} {score.turned_error}"
}

test "those who finished are ranked twice, and a restart changes nothing" {
  play(() => {
    (_, id) = played_round()
    kill()
    start([])
    results = joined("Onlooker").send(Server.rounds.get(id)).results else panic("it's closed")
    expect results.truths == [350, 100, 200, 20]
    expect results.entries.map(summary) == [
      "Abe isn't ranked",
      "Ann #1 42, turned 0 #2 42",
      "Bo #3 364, turned -90 #1 4",
      "Cy #2 200, turned 0 #3 200",
      "Di #4 480, turned 70 #3 200",
    ]

    expect results.entries[0].guesses == [some(351), some(100), none, none]
  })
}

test "there are no results until the close, even for the host" {
  play(() => {
    (hal, id) = open_round()
    ann = player("Ann", id, [10, 20, 30, 40])
    for person in [copy hal, copy ann] { expect person.send(Server.rounds.get(id)).results is none }
    close_round(hal, id)
    expect ann.send(Server.rounds.get(id)).results?.entries.map(it => it.is_me) == some([true])
  })
}

// ## Through the page

fn table_rows(tab: BrowserTab, label: Str) -> List<Text> {
  tab.texts(css("table[aria-label='{label}'] tbody tr"))
}

test "both rankings show each person's place and error, and what caused it" with test_tabs {
  play(() => {
    (_, id) = played_round()
    tab = signed_in("Bo").open_tab("/rounds/{id}")
    expect tab.texts(css(".stats > div"))
      == ["Best as pointed Ann 42° of error in all", "Best after turning Bo 4° of error in all"]

    expect table_rows(tab, "As pointed")
      == ["1 Ann 42°", "2 Cy 200°", "3 Bo (you) 364°", "4 Di 480°"]
    expect table_rows(tab, "After turning") == [
      "1 Bo (you) 4° 90° left Turned around",
      "2 Ann 42° 0° Well oriented",
      "3 Cy 200° 0° Layout mixed up",
      "3 Di 200° 70° right Turned and mixed up",
    ]

    dis_bar = "[aria-label='200° from the layout, 280° from being turned around']"
    expect tab.attribute(css("{dis_bar} .layout"), "style") == "width: 41%;"
    expect tab.attribute(css("{dis_bar} .turn"), "style") == "width: 58%;"
    expect tab.is_visible("Not ranked, for want of an answer to every landmark: Abe.")
  })
}

test "results appear by themselves at the close, and a shared win names both" with test_tabs {
  play(() => {
    (hal, id) = open_round()
    _ = player("Bo", id, [350, 100, 200, 20])
    tab = player("Ann", id, [350, 100, 200, 20]).open_tab("/rounds/{id}")
    close_round(hal, id)
    expect becomes_true(15s, () => tab.is_visible("Closed"))
    expect tab.texts(css(".stats > div"))[0] == "Best as pointed Ann and Bo 0° of error in all"
  })
}
