import tasks
import ./account { signed_in }
import ./campus {
  Room, answer, close_round, contestant_id, first_answer, open_another, player, strike_out,
  withdraw,
}
import server/scenarios { TestClient }
import ./hosting
import ./main { play }
import ./people { invited }
import ./results { Results }
import ./rounds

with scenarios

fn results_of(viewer: TestClient, id: Str) -> Results {
  viewer.send(Server.rounds.get(id)).results else panic("it's closed")
}

// Each person's name, place and place after turning.
fn places(viewer: TestClient, id: Str) -> List<Text> {
  results_of(viewer, id).entries.map(entry => {
    standing = entry.standing else return "{entry.name} isn't ranked"
    "{entry.name} {standing.place} {standing.turned_place}"
  })
}

test "only its host strikes someone out, they count again if put back, and the close is final" {
  play(() => {
    Room { id, hal, ann, .. } = Room()
    _ = player("Zed", id, [0, 90, 180])
    zed_id = contestant_id(hal, id, "Zed")
    striking = Server.hosting.set_struck_out(id, zed_id, true)
    for other in [ann, signed_in("admin"), invited("Ida", :host).0] {
      expect other.send(striking) fails e and e.kind is :forbidden
    }

    hal.send(striking)
    hal.send(Server.hosting.set_struck_out(id, zed_id, false))
    close_round(hal, id)
    expect hal.send(striking) fails e and e.message.contains("while the round is open")
    expect places(hal, id) == ["Ann 2 1", "Bo 3 3", "Zed 1 1"]
  })
}

test "someone who has taken back their answers can't be struck out" {
  play(() => {
    Room { id, hal, ann, .. } = Room()
    ann_id = contestant_id(hal, id, "Ann")
    withdraw(ann, id)
    expect hal.send(Server.hosting.set_struck_out(id, ann_id, true)) fails e
      and e.message.contains("no answers in this round")
  })
}

test "a strike leaves other rounds alone, and an unfinished entry no longer holds up the close" {
  play(() => {
    Room { id, hal, .. } = Room()
    (zed, other_id) = (player("Zed", id, [0]), open_another(hal, "Town"))
    _ = strike_out(hal, id, "Zed")
    answer(zed, other_id, [1, 2, 3, 4])
    for round_id in [copy id, copy other_id] { hal.send(Server.hosting.close(round_id, [])) }
    expect places(hal, id) == ["Ann 1 1", "Bo 2 2"] and places(zed, other_id) == ["Zed 1 1"]
    expect zed.send(Server.rounds.list()).map(it => it.heading.title) == ["Town"]
  })
}

test "an admin who is struck out reads the results, but isn't in them and has no score" {
  play(() => {
    (Room { id, hal, .. }, admin) = (Room(), signed_in("admin"))
    answer(admin, id, [0, 90, 180])
    _ = strike_out(hal, id, "Admin")
    close_round(hal, id)
    expect places(admin, id) == ["Ann 1 1", "Bo 2 2"]
    expect admin.send(Server.rounds.list()).map(it => (it.player_count, it.my_score)) == [(2, none)]
  })
}

test "a strike, an answer and a close at the same moment each count or are refused" {
  play(() => {
    Room { id, hal, .. } = Room()
    zed = player("Zed", id, [0, 90])
    zed_id = contestant_id(hal, id, "Zed")
    simulate(only: [], () => {
      [is_struck, has_finished, is_closed] = tasks.map_index(3, i => {
        reply = match i {
          0 => hal.post_call(Server.hosting.set_struck_out(id, zed_id, true))
          1 => zed.post_call(first_answer(id, 2, 180))
          else => hal.post_call(Server.hosting.close_anyway(id))
        }

        reply.status() == 200
      }) else never

      expect is_closed
      expect places(hal, id) == match (is_struck, has_finished) {
        (true, _) => ["Ann 1 1", "Bo 2 2"]
        (false, true) => ["Ann 2 1", "Bo 3 3", "Zed 1 1"]
        (false, false) => ["Ann 1 1", "Bo 2 2", "Zed isn't ranked"]
      }
    })
  })
}
