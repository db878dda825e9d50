import server/scenarios { kill, start }
import ./account { joined }
import ./campus { close_round, open_round, played_round, player }
import ./main { play }
import ./rounds

with scenarios

fn summary(entry: Entry) -> Text {
  Standing { score, place, turned_place } = entry.standing else return "{entry.name} isn't ranked"
  "{entry.name} #{place} {score.error}, turned {score.turn} #{turned_place} {score.turned_error}"
}

test "those who finished are ranked twice, and a restart changes nothing" {
  play(() => {
    (_, id) = played_round()
    kill()
    start([])
    results = joined("Onlooker").send(Server.rounds.get(id)).results else panic("it's closed")
    expect results.truths == [350, 100, 200, 20]
    expect results.entries.map(summary) == [
      "Abe isn't ranked",
      "Ann #1 42, turned 0 #2 42",
      "Bo #3 364, turned -90 #1 4",
      "Cy #2 200, turned 0 #3 200",
      "Di #4 480, turned 70 #3 200",
    ]

    expect results.entries[0].guesses == [some(351), some(100), none, none]
  })
}

test "there are no results until the close, even for the host" {
  play(() => {
    (hal, id) = open_round()
    ann = player("Ann", id, [10, 20, 30, 40])
    for person in [copy hal, copy ann] { expect person.send(Server.rounds.get(id)).results is none }
    close_round(hal, id)
    expect ann.send(Server.rounds.get(id)).results?.entries.map(it => it.is_me) == some([true])
  })
}
