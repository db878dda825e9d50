import tasks
import server/scenarios { TestClient, anonymous, kill, start }
import ./account { joined, signed_in }
import ./campus { answer, close_round, drafted_round, first_answer, open_round, player, seen_by }
import ./main { play }
import ./people { invited }
import ./rounds
import ./hosting
import ./plans

with scenarios

fn guesses_of(person: TestClient, id: Str) -> List<Bearing?> {
  person.send(Server.rounds.get(id)).my_guesses
}

test "a contestant gives, changes and takes back their own answers, and nobody else's" {
  play(() => {
    (hal, id) = open_round()
    (ann, bo) = (player("Ann", id, [10, 20]), player("Bo", id, [5, 6, 7, 8]))
    _ = ann.send(Server.answers.save(id, 1, Edit<Bearing?>.of(20, 25)))
    _ = ann.send(Server.answers.save(id, 0, Edit<Bearing?>.of(10, none)))
    _ = ann.send(first_answer(id, 3, 0))
    expect guesses_of(ann, id) == [none, some(25), none, some(0)]
    expect hal.send(Server.rounds.get(id)).players.map(it => "{it.name} {it.answered}")
      == ["Ann 2", "Bo 4"]

    campus.withdraw(ann, id)
    expect hal.send(Server.rounds.get(id)).players.map(it => it.name) == ["Bo"]
    expect guesses_of(bo, id) == [some(5), some(6), some(7), some(8)]
  })
}

test "an answer isn't overwritten or withdrawn from a screen that's out of date" {
  play(() => {
    (_, id) = open_round()
    ann = player("Ann", id, [10])
    seen = guesses_of(ann, id)
    _ = ann.send(first_answer(id, 1, 20))
    expect ann.send(first_answer(id, 1, 99)) fails e and e.code == "changed_elsewhere"
    expect ann.send(Server.answers.withdraw(id, Seen.of(seen))) fails e
      and e.code == "changed_elsewhere"
  })
}

test "answers are only taken while a round is open, for its own landmarks" {
  play(() => {
    ((hal, id), ann) = (drafted_round(), joined("Ann"))
    expect ann.send(first_answer(id, 0, 10)) fails e and e.kind is :not_found
    hal.send(Server.hosting.open(seen_by(hal, id)))
    for position in [-1, 4] {
      expect ann.send(first_answer(id, position, 10)) fails e
        and e.message == "This round has no such landmark."
    }

    expect anonymous().send(first_answer(id, 0, 10)) fails e and e.kind is :signed_out
    answer(ann, id, [10, 20, 30])
    close_round(hal, id)
    too_late = "The host has closed this round, so answers can't be changed any more."
    expect ann.send(first_answer(id, 3, 200)) fails e and e.message == too_late
    expect ann.send(Server.answers.withdraw(id, Seen.of(guesses_of(ann, id)))) fails e
      and e.message == too_late
  })
}

test "a host can't compete in their own round, but another host can" {
  play(() => {
    (hal, id) = open_round()
    expect hal.send(first_answer(id, 0, 350)) fails e
      and e.message == "You know the true bearings, so you can't compete in your own round."
    answer(invited("Ida", :host).0, id, [350])
  })
}

test "a close is refused if it would leave out someone whom the host wasn't warned about" {
  play(() => {
    (hal, id) = open_round()
    ann = player("Ann", id, [10])
    warned_about = hal.send(Server.rounds.get(id)).players.map(it => it.id)
    bo = player("Bo", id, [10, 20, 30])
    expect hal.send(Server.hosting.close(id, warned_about)) fails e
      and e.message
        == "Bo has started since you looked, and hasn't finished. The round is still open."

    _ = bo.send(first_answer(id, 3, 40))
    hal.send(Server.hosting.close(id, warned_about))
    expect ann.send(Server.rounds.get(id)).heading.stage is :closed
  })
}

test "answers that race the close are each either counted or refused" {
  play(() => {
    (hal, id) = open_round()
    people = ["Ann", "Bo", "Cy", "Di"].map(name => player(name, id, [10, 20, 30]))
    everyone = hal.send(Server.rounds.get(id)).players.map(it => it.id)
    simulate(only: [], () => {
      replies = tasks.map_index(people.size + 1, i => match people.get(i) {
        some(person) => person.post_call(first_answer(id, 3, 40))
        none => hal.post_call(Server.hosting.close(id, everyone))
      })

      expect replies[people.size].status() == 200
      for i, person in people {
        expect (guesses_of(person, id)[3] == 40) == (replies[i].status() == 200)
      }
    })
  })
}

test "an answer survives a crash or a failing disk, and can be sent again" {
  play(() => {
    (_, id) = open_round()
    ann = player("Ann", id, [10])
    same_call = ann.with_header("idempotency-key", "second-answer")
    _ = simulate(() => same_call.post_call(first_answer(id, 1, 20)))
    _ = same_call.send(first_answer(id, 1, 20))
    kill()
    start([])
    expect guesses_of(ann, id) == [some(10), some(20), none, none]
  })
}

test "deleting a round takes its answers with it, and leaves another round's" {
  play(() => {
    (hal, id) = open_round()
    other_id = hal.send(Server.plans.create(campus.campus_plan("Town")))
    hal.send(Server.hosting.open(seen_by(hal, other_id)))
    ann = player("Ann", id, [10, 20])
    answer(ann, other_id, [30])
    signed_in("admin").send(Server.hosting.delete(seen_by(ann, id)))
    expect ann.send(first_answer(id, 2, 30)) fails e and e.message.contains("may have been deleted")
    expect guesses_of(ann, other_id) == [some(30), none, none, none]
  })
}
