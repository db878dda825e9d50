import calls { Edit, Seen }
import tasks
import test_tabs { BrowserTab, css }
import server/scenarios { TestClient, becomes_true, wait }
import ./account { signed_in }
import ./actions {
  answer, close_round, contestant_id, first_answer, listed_for, player, strike_out, withdraw,
}
import ./answers
import ../share/angles { Bearing }
import ./campus { Room }
import ./city { open_city_as }
import ./hosting
import ./main { play }
import ./people { invited }
import ./results { Results }
import ./rounds
import ./screens { spokes_drawn, spreadsheet_rows, table_rows }

with scenarios

fn results_of(viewer: TestClient, id: Str) -> Results {
  viewer.send(Server.rounds.get(id)).results else panic("it's closed")
}

// Each person's name, place and place after turning.
fn places(viewer: TestClient, id: Str) -> List<Text> {
  results_of(viewer, id).entries.map(entry => {
    standing = entry.standing else return "{entry.name} isn't ranked"
    "{entry.name} {standing.place} {standing.turned_place}"
  })
}

test "only its host strikes someone out, they count again if put back, and the close is final" {
  play(() => {
    Room { id, hal, ann, .. } = Room()
    _ = player("Zed", id, [0, 90, 180])
    zed_id = contestant_id(hal, id, "Zed")
    striking = Server.hosting.set_struck_out(id, zed_id, true)
    for other in [ann, signed_in("admin"), invited("Ida", :host).0] {
      expect other.send(striking) fails e and e.kind is :forbidden
    }

    hal.send(striking)
    hal.send(Server.hosting.set_struck_out(id, zed_id, false))
    close_round(hal, id)
    expect hal.send(striking) fails e and e.message.contains("while the round is open")
    expect places(hal, id) == ["Ann 2 1", "Bo 3 3", "Zed 1 1"]
  })
}

test "someone who has taken back their answers can't be struck out" {
  play(() => {
    Room { id, hal, ann, .. } = Room()
    ann_id = contestant_id(hal, id, "Ann")
    withdraw(ann, id)
    expect hal.send(Server.hosting.set_struck_out(id, ann_id, true)) fails e
      and e.message.contains("no answers in this round")
  })
}

test "a strike leaves other rounds alone, and an unfinished entry no longer holds up the close" {
  play(() => {
    Room { id, hal, .. } = Room()
    (zed, other_id) = (player("Zed", id, [0]), open_city_as(hal, "Town"))
    _ = strike_out(hal, id, "Zed")
    answer(zed, other_id, [1, 2, 3, 4])
    for round_id in [copy id, copy other_id] {
      hal.send(Server.hosting.close(round_id, listed_for(hal, round_id), []))
    }

    expect places(hal, id) == ["Ann 1 1", "Bo 2 2"] and places(zed, other_id) == ["Zed 1 1"]
    expect zed.send(Server.rounds.list()).map(it => it.heading.title) == ["Town"]
  })
}

test "an admin who is struck out reads the results, but isn't in them and has no score" {
  play(() => {
    (Room { id, hal, .. }, admin) = (Room(), signed_in("admin"))
    answer(admin, id, [0, 90, 180])
    _ = strike_out(hal, id, "Admin")
    close_round(hal, id)
    expect places(admin, id) == ["Ann 1 1", "Bo 2 2"]
    expect admin.send(Server.rounds.list()).map(it => (it.player_count, it.my_score)) == [(2, none)]
  })
}

test "a strike, an answer and a close at the same moment each count or are refused" {
  play(() => {
    Room { id, hal, .. } = Room()
    zed = player("Zed", id, [0, 90])
    zed_id = contestant_id(hal, id, "Zed")
    simulate(only: [], () => {
      [is_struck, has_finished, is_closed] = tasks.map_index(3, i => {
        reply = match i {
          0 => hal.post_call(Server.hosting.set_struck_out(id, zed_id, true))
          1 => zed.post_call(first_answer(id, 2, 180))
          else => hal.post_call(Server.hosting.close_anyway(id))
        }

        reply.status() == 200
      }) else never

      expect is_closed
      expect places(hal, id) == match (is_struck, has_finished) {
        (true, _) => ["Ann 1 1", "Bo 2 2"]
        (false, true) => ["Ann 2 1", "Bo 3 3", "Zed 1 1"]
        (false, false) => ["Ann 1 1", "Bo 2 2", "Zed isn't ranked"]
      }
    })
  })
}

// ## Through the page

fn contestants(tab: BrowserTab) -> List<Text> {
  tab.texts(css("[aria-label=Contestants] li > :not(.avatar, progress)"))
}

test "someone who is struck out is told so, can't answer, and is nowhere in the results"
    with test_tabs {
  play(() => {
    Room { id, hal, ann, .. } = Room()
    zed = player("Zed", id, [0, 90, 180])
    [hals, anns, zeds] = [hal, ann, copy zed].map(it => it.open_tab("/rounds/{id}")) else never
    hals.click("Strike out Zed")
    expect contestants(hals) == [
      "Ann", "Finished", "Strike out", "Bo", "Finished", "Strike out", "Zed", "Struck out",
      "Put back",
    ]
    expect becomes_true(15s, () => zeds.is_visible("You've been struck out of this round"))
    expect zeds.is_disabled("1 Gate 0°") and not zeds.is_visible("Take back all my answers")
    expect hals.is_visible("2 of 2 finished") and anns.is_visible("2 of 2 finished")
    expect contestants(anns) == ["Ann", "Finished", "Bo", "Finished"]
    expect zed.open_tab("/").texts(css(".cards li"))
      == ["Open 2 playing Campus 3 landmarks · Hosted by Hal You've been struck out"]

    expect zed.send(Server.answers.save(id, 0, Edit<Bearing?>.of(0, 5))) fails e
      and e.message.contains("struck you out")
    seen = Seen.of(zed.send(Server.rounds.get(id)).my_guesses)
    expect zed.send(Server.answers.withdraw(id, seen)) fails e
      and e.message.contains("struck you out")

    hals.click("Close and show results")
    hals.click("Close it")
    expect table_rows(hals, "As pointed") == ["1 Ann 30°", "2 Bo 40°"]
    expect table_rows(hals, "After turning")
      == ["1 Ann 0° 10° left Well oriented", "2 Bo 40° 0° Well oriented"]
    expect spreadsheet_rows(hals).size == 1 + 3 + 3
    for part in ["Rankings", "Spokes", "Landmarks"] {
      hals.click(part)
      expect not hals.screen().contains("Zed")
    }

    expect hals.texts(css(".crowds p"))[1] == "At 90°, missed by 20° on average"
    expect hals.count(css("[aria-label='Guesses for Library'] .vote")) == 2
    wait(15s)
    expect zeds.texts(css(".shell > main"))
      == ["This round is closed, and its results are for those who played. Back to the rounds"]
  })
}

test "the warning at the close leaves out someone who is struck out, who goes on if put back"
    with test_tabs {
  play(() => {
    Room { id, hal, .. } = Room()
    (abes, hals) = (player("Abe", id, [5]).open_tab("/rounds/{id}"), hal.open_tab("/rounds/{id}"))
    abes.type("Angle on the dial", "95")
    hals.click("Strike out Abe")
    expect contestants(hals)[..3] == ["Abe", "Struck out", "Put back"]
    expect becomes_true(15s, () => not abes.is_visible("Angle on the dial"))
    expect spokes_drawn(abes, "guess") == ["1 at 5"]
    hals.click("Close and show results")
    expect not hals.has_text(css("dialog"), "Abe")
    hals.click("Cancel")

    wait(1s)
    hals.click("Put back Abe")
    expect contestants(hals)[..3] == ["Abe", "1 of 3", "Strike out"]
    expect becomes_true(15s, () => abes.texts(css("form h2")) == ["Library"])
  })
}
