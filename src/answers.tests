import tasks
import test_tabs { BrowserTab, css }
import server/scenarios { TestClient, anonymous, becomes_true, kill, start, wait }
import ./account { joined, signed_in }
import ./actions {
  answer, close_round, first_answer, listed_for, open_round, player, seen_by, withdraw,
}
import ./campus { open_campus }
import ./city { city_plan, drafted_city, open_city }
import ./main { play }
import ./people { invited }
import ./rounds
import ./hosting
import ./plans
import ./screens { spokes_drawn }

with scenarios

fn guesses_of(person: TestClient, id: Str) -> List<Bearing?> {
  person.send(Server.rounds.get(id)).my_guesses
}

test "a contestant gives, changes and takes back their own answers, and nobody else's" {
  play(() => {
    (hal, id) = open_city()
    (ann, bo) = (player("Ann", id, [10, 20]), player("Bo", id, [5, 6, 7, 8]))
    _ = ann.send(Server.answers.save(id, 1, Edit<Bearing?>.of(20, 25)))
    expect ann.send(Server.answers.save(id, 0, Edit<Bearing?>.of(10, none))) fails e
      and e.message == "Enter the angle that you read from the dial."
    _ = ann.send(first_answer(id, 3, 0))
    expect guesses_of(ann, id) == [some(10), some(25), none, some(0)]
    expect hal.send(Server.rounds.get(id)).players.map(it => "{it.name} {it.answered}")
      == ["Ann 3", "Bo 4"]

    withdraw(ann, id)
    expect hal.send(Server.rounds.get(id)).players.map(it => it.name) == ["Bo"]
    expect guesses_of(bo, id) == [some(5), some(6), some(7), some(8)]
  })
}

test "an answer isn't overwritten or withdrawn from a screen that's out of date" {
  play(() => {
    (_, id) = open_city()
    ann = player("Ann", id, [10])
    seen = guesses_of(ann, id)
    _ = ann.send(first_answer(id, 1, 20))
    expect ann.send(first_answer(id, 1, 99)) fails e and e.code == "changed_elsewhere"
    expect ann.send(Server.answers.withdraw(id, Seen.of(seen))) fails e
      and e.code == "changed_elsewhere"
  })
}

test "answers are only taken while a round is open, for its own landmarks" {
  play(() => {
    ((hal, id), ann) = (drafted_city(), joined("Ann"))
    expect ann.send(first_answer(id, 0, 10)) fails e and e.kind is :not_found
    open_round(hal, id)
    for position in [-1, 4] {
      expect ann.send(first_answer(id, position, 10)) fails e
        and e.message == "This round has no such landmark."
    }

    expect anonymous().send(first_answer(id, 0, 10)) fails e and e.kind is :signed_out
    answer(ann, id, [10, 20, 30])
    close_round(hal, id)
    too_late = "The host has closed this round, so answers can't be changed any more."
    expect ann.send(first_answer(id, 3, 200)) fails e and e.message == too_late
    expect ann.send(Server.answers.withdraw(id, Seen.of(guesses_of(ann, id)))) fails e
      and e.message == too_late
  })
}

test "a host can't compete in their own round, but another host can" {
  play(() => {
    (hal, id) = open_city()
    expect hal.send(first_answer(id, 0, 350)) fails e
      and e.message == "You know the true bearings, so you can't compete in your own round."
    answer(invited("Ida", :host).0, id, [350])
  })
}

test "a close is refused if it would leave out someone whom the host wasn't warned about" {
  play(() => {
    (hal, id) = open_city()
    ann = player("Ann", id, [10])
    warned_about = hal.send(Server.rounds.get(id)).players.map(it => it.id)
    bo = player("Bo", id, [10, 20, 30])
    expect hal.send(Server.hosting.close(id, warned_about, warned_about)) fails e
      and e.message
        == "Bo has started since you looked, and hasn't finished. The round is still open."

    _ = bo.send(first_answer(id, 3, 40))
    hal.send(Server.hosting.close(id, listed_for(hal, id), warned_about))
    expect ann.send(Server.rounds.get(id)).heading.stage is :closed
  })
}

test "answers that race the close are each either counted or refused" {
  play(() => {
    (hal, id) = open_city()

    // With one contestant, the race is short enough to be run in more orders.
    names = ["Ann", "Bo", "Cy", "Di"]
    people = names[..each(1, 4)].map(name => player(name, id, [10, 20, 30]))
    everyone = hal.send(Server.rounds.get(id)).players.map(it => it.id)
    simulate(only: [], () => {
      replies = tasks.map_index(people.size + 1, i => match people.get(i) {
        some(person) => person.post_call(first_answer(id, 3, 40))
        none => hal.post_call(Server.hosting.close(id, everyone, everyone))
      })

      expect replies[people.size].status() == 200
      for i, person in people {
        expect (guesses_of(person, id)[3] == 40) == (replies[i].status() == 200)
      }
    })
  })
}

test "an answer survives a crash or a failing disk, and can be sent again" {
  play(() => {
    (_, id) = open_city()
    ann = player("Ann", id, [10])
    same_call = ann.with_header("idempotency-key", "second-answer")
    _ = simulate(() => same_call.post_call(first_answer(id, 1, 20)))
    _ = same_call.send(first_answer(id, 1, 20))
    kill()
    start([])
    expect guesses_of(ann, id) == [some(10), some(20), none, none]
  })
}

test "deleting a round takes its answers with it, and leaves another round's" {
  play(() => {
    (hal, id) = open_city()
    other_id = hal.send(Server.plans.create(city_plan("Town")))
    open_round(hal, other_id)
    ann = player("Ann", id, [10, 20])
    answer(ann, other_id, [30])
    signed_in("admin").send(Server.hosting.delete(seen_by(ann, id)))
    expect ann.send(first_answer(id, 2, 30)) fails e and e.message.contains("may have been deleted")
    expect guesses_of(ann, other_id) == [some(30), none, none, none]
  })
}

// ## Through the page

fn type_answer(tab: BrowserTab, angle: Str) {
  tab.type("Angle on the dial", angle)
  tab.press("enter")
}

fn landmark_asked(tab: BrowserTab) -> List<Text> { tab.texts(css("form h2")) }

test "a contestant goes through the landmarks, skips one, and comes back to it" with test_tabs {
  play(() => {
    (_, id) = open_city()
    tab = joined("Ann").open_tab("/rounds/{id}")
    expect tab.is_visible("Stand on the dial in room B12.") and landmark_asked(tab) == ["Bridge"]
    type_answer(tab, "0")
    expect landmark_asked(tab) == ["Library"] and tab.is_focused("Angle on the dial")

    tab.click("3 Station Not yet")
    tab.type("Angle on the dial", "185")
    expect spokes_drawn(tab, "guess") == ["1 at 0", "3 at 185"]
    tab.press("enter")
    type_answer(tab, "359")
    expect landmark_asked(tab) == ["Library"]
    expect tab.is_visible("3 of 4 saved. You need them all to be ranked.")

    type_answer(tab, "95")
    expect tab.is_visible("That's every landmark")
    expect tab.texts(css(".answers li"))
      == ["1 Bridge 0°", "2 Library 95°", "3 Station 185°", "4 Tower 359°"]
    expect spokes_drawn(tab, "guess") == ["1 at 0", "2 at 95", "3 at 185", "4 at 359"]
    expect spokes_drawn(tab, "truth").is_empty() and not tab.is_visible("More")
  })
}

test "an angle that isn't on the dial is explained, and isn't saved" with test_tabs {
  play(() => {
    ((_, id), ann) = (open_city(), joined("Ann"))
    tab = ann.open_tab("/rounds/{id}")
    type_answer(tab, each("360", "-1"))
    expect tab.is_visible("Enter a whole number from 0 to 359. North is 0.")
    type_answer(tab, each("12.5", "north", "", " "))
    expect landmark_asked(tab) == ["Bridge"] and guesses_of(ann, id)[0] is none
  })
}

test "a contestant changes one answer, and then takes them all back" with test_tabs {
  play(() => {
    (_, id) = open_city()
    ann = player("Ann", id, [10, 20, 30, 40])
    tab = ann.open_tab("/rounds/{id}")
    tab.click("2 Library 20°")
    expect tab.value("Angle on the dial") == "20"
    type_answer(tab, "120")
    expect guesses_of(ann, id) == [some(10), some(120), some(30), some(40)]

    tab.click("Take back all my answers")
    tab.click("Take them back")
    expect landmark_asked(tab) == ["Bridge"] and spokes_drawn(tab, "guess").is_empty()
  })
}

test "an answer is saved for the right landmark, whatever the network does" with test_tabs {
  play(() => {
    ((_, id), ann) = (open_city(), joined("Ann"))
    tab = ann.open_tab("/rounds/{id}")
    tab.set_network(each(:lost_request(1), :lost_reply(1), :repeat(5s), :late_request(5s)))
    type_answer(tab, "15")
    wait(45s)
    expect guesses_of(ann, id) == [some(15), none, none, none]
    expect landmark_asked(tab) == ["Library"] and tab.value("Angle on the dial") == ""
  })
}

test "an answer from another device doesn't move the form on under someone who is typing"
    with test_tabs {
  play(() => {
    ((_, id), ann) = (open_city(), joined("Ann"))
    tab = ann.open_tab("/rounds/{id}")
    tab.type("Angle on the dial", "15")
    answer(ann, id, [300])
    expect becomes_true(15s, () => tab.is_visible("1 Bridge 300°"))
    expect landmark_asked(tab) == ["Bridge"] and tab.value("Angle on the dial") == "15"
    tab.press("enter")
    expect guesses_of(ann, id) == [some(300), none, none, none]
  })
}

test "someone whose answer arrives just after the close is told why it didn't count"
    with test_tabs {
  play(() => {
    (hal, id) = open_city()
    ann = player("Ann", id, [10, 20, 30])
    tab = ann.open_tab("/rounds/{id}")
    tab.set_network(:late_request(2s))
    type_answer(tab, "40")
    close_round(hal, id)
    expect becomes_true(10s, () => tab.has_text(css("body"), "The host has closed this round"))
    expect guesses_of(ann, id)[3] is none
  })
}

test "someone who takes back their answers on another device is asked again on this one"
    with test_tabs {
  play(() => {
    (_, id) = open_city()
    ann = player("Ann", id, [10, 20, 30, 40])
    tab = ann.open_tab("/rounds/{id}")
    withdraw(ann, id)
    expect becomes_true(15s, () => tab.is_visible("1 Bridge Not yet"))
    expect not tab.is_visible("That's every landmark") and landmark_asked(tab) == ["Bridge"]
  })
}

type Position = Int where 0 <= it <= 3

type Move =
  | answer_here(Bearing)
  | pick(Position)
  | withdraw_here
  | finish_elsewhere
  | withdraw_elsewhere

type Moves = List<Move> where it.size <= 8

fn row_at(position: Int) -> Text { css(".answers li:nth-child({position + 1}) button") }

fn make_move(move: Move, tab: BrowserTab, person: TestClient, id: Str) {
  match move {
    :answer_here(angle) => if tab.is_visible("Angle on the dial") { type_answer(tab, "{angle}") }
    :pick(position) => tab.click(row_at(position))
    :withdraw_here => if tab.is_visible("Take back all my answers") {
      tab.click("Take back all my answers")
      tab.click("Take them back")
    }
    :finish_elsewhere => for position, guess in guesses_of(person, id) {
      if guess is none { _ = person.send(first_answer(id, position, 90)) }
    }
    :withdraw_elsewhere => withdraw(person, id)
  }

  wait(10s)
}

test "the sheet goes on asking for as long as any landmark has no answer" (moves: Moves)
    with test_tabs {
  set_time_limit(5m)
  play(() => {
    (_, id) = open_city()
    ann = player("Ann", id, [10, 20, 30])
    tab = ann.open_tab("/rounds/{id}")
    for move in moves {
      make_move(move, tab, ann, id)
      if guesses_of(ann, id).any(it => it is none) {
        expect tab.is_visible("Angle on the dial") and not tab.is_visible("That's every landmark")
      }
    }
  })
}

test "a contestant is asked before an angle that they typed is dropped for another landmark"
    with test_tabs {
  play(() => {
    (_, id) = open_city()
    tab = player("Ann", id, [10, 20, 30, 40]).open_tab("/rounds/{id}")
    tab.click("2 Library 20°")
    tab.type("Angle on the dial", "120")
    tab.click("3 Station 30°")
    expect tab.is_visible("This angle hasn't been saved")
    tab.click("Stay")
    expect landmark_asked(tab) == ["Library"] and tab.value("Angle on the dial") == "120"

    tab.click("3 Station 30°")
    tab.click("Go on without it")
    expect landmark_asked(tab) == ["Station"] and tab.is_focused("Angle on the dial")
  })
}

test "no move loses a typed angle unless the contestant agrees to that" (moves: Moves, last: Move)
    with test_tabs {
  set_time_limit(5m)
  play(() => {
    (_, id) = open_city()
    ann = player("Ann", id, [10, 20, 30])
    tab = ann.open_tab("/rounds/{id}")
    for move in moves { make_move(move, tab, ann, id) }
    if not tab.is_visible("Angle on the dial") { tab.click(row_at(0)) }

    // No move gives an angle that's written like this.
    tab.type("Angle on the dial", "007")
    make_move(last, tab, ann, id)
    if last is :answer_here(_) { return }  // That types over it.
    is_in_field = tab.count(css(".question")) == 1 and tab.value(css(".question input")) == "007"
    expect is_in_field or tab.has_text(css("body"), "You had typed: “007”")
  })
}

// Ann has typed 10 for Gate and pressed Enter, and the reply will take two seconds.
fn slow_first_answer() -> (TestClient, Text, BrowserTab) {
  ((_, _, id), ann) = (open_campus(), joined("Ann"))
  tab = ann.open_tab("/rounds/{id}")
  tab.set_network(:late_reply(2s))
  type_answer(tab, "10")
  (ann, id, tab)
}

test "an angle that's typed during a slow save is said not to be taken, and isn't the next answer"
    with test_tabs {
  play(() => {
    (ann, id, tab) = slow_first_answer()
    if each(true, false) { tab.press("ctrl+a") }
    for key in ["2", "0"] { tab.press(key) }
    wait(3s)
    expect landmark_asked(tab) == ["Library"] and tab.value("Angle on the dial") == ""
    expect tab.has_text(css("#notices"), "it didn't take what you typed: “20”")
    tab.press("enter")
    expect guesses_of(ann, id) == [some(10), none, none]
  })
}

type Stroke = digit | select_all | backspace | enter | paste | away_and_back

fn pick(tab: BrowserTab, position: Int) {
  tab.click(row_at(position))
  if tab.is_visible("Go on without it") { tab.click("Go on without it") }
}

fn make_stroke(tab: BrowserTab, stroke: Stroke) {
  match stroke {
    :digit => tab.press("2")
    :select_all => tab.press("ctrl+a")
    :backspace => tab.press("backspace")
    :enter => tab.press("enter")
    :paste => tab.paste("Angle on the dial", "2")
    :away_and_back => for position in [2, 0] { pick(tab, position) }
  }
}

// What the contestant does once they've typed.
type Afterward = waits | presses_enter | picks_another | types_on_past_the_reply

test "whatever is typed while a landmark is being saved stays with it, or is said not to be taken"
    with test_tabs {
  set_time_limit(5m)
  play(() => {
    (ann, id, tab) = slow_first_answer()
    for stroke in [each(Stroke.all), each(Stroke.all), :digit] { make_stroke(tab, stroke) }
    expect landmark_asked(tab) == ["Gate"]
    afterward = each(Afterward.all)
    match afterward {
      :waits => {}
      :presses_enter => tab.press("enter")
      :picks_another => pick(tab, 2)
      :types_on_past_the_reply => {
        wait(1800ms)
        tab.press("2")
        wait(400ms)
        for key in ["0", "enter"] { tab.press(key) }
      }
    }

    wait(5s)
    expect guesses_of(ann, id)[1..].all(it => it is none)
    field = tab.value("Angle on the dial")
    if landmark_asked(tab) != ["Gate"] { expect field == "" }

    // Whoever picks another landmark is asked first, and agrees to go on without it.
    is_kept = field.contains("2") or "{guesses_of(ann, id)[0] else 0}".contains("2")
    is_quoted = tab.texts(css("#notices")).any(it => it.contains("typed: “") and it.contains("2"))
    expect is_kept or is_quoted or afterward is :picks_another
  })
}
