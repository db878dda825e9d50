import test_tabs { css }
import server/scenarios { kill, start }
import ./actions { answer, close_round, rename }
import ./campus { Room }
import ./city { open_city_as }
import ./main { play }
import ./rounds
import ./screens { spreadsheet_rows, table_rows }

test "a closed round keeps the names that people had at the close" with scenarios, test_tabs {
  play(() => {
    Room { id, hal, ann, bo, .. } = Room()
    close_round(hal, id)
    rename(bo, "Ann")
    rename(hal, "Hank")
    if each(false, true) {
      kill()
      start([])
    }

    tab = ann.open_tab("/rounds/{id}?tab=rankings")
    expect table_rows(tab, "As pointed") == ["1 Ann (you) 30°", "2 Bo 40°"]
    expect tab.has_text(css("main > header"), "Hosted by Hal")
    rows = spreadsheet_rows(tab)
    expect rows[1] == "1|Ann|Gate|0|10|10|-10|0|1|1" and rows[4] == "2|Bo|Gate|0|0|0|0|0|2|2"
    tab.click("Rounds")
    expect tab.texts(css("tbody tr")) == ["Campus Hal Mar 1, 2027 2 10° 0° Well oriented"]

    next_id = open_city_as(hal, "Town")
    answer(bo, next_id, [10])
    close_round(hal, next_id)
    next = bo.send(Server.rounds.get(next_id))
    expect next.heading.host_name == "Hank" and next.results?.entries[0].name == "Ann"
  })
}
