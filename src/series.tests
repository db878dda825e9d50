import calls { Edit, Seen }
import tasks
import test_tabs { css }
import server/scenarios { TestClient, kill, start }
import ../share/angles { Bearing }
import ./account { joined, signed_in }
import ./actions {
  answer, close_round, contestant_id, delete_round, first_answer, open_next_group, open_round,
  player, with_bearings,
}
import ./answers
import ./campus { Room, first_group, second_group_plays }
import ./hosting
import ./main { play }
import ./people { invited }
import ./plans { Plan, PlannedLandmark }
import ./rounds
import ./screens { spokes_drawn, table_rows }

with scenarios

fn group_of(viewer: TestClient, id: Str) -> Int { viewer.send(Server.rounds.get(id)).heading.group }

test "only its own host runs a closed round again, and nobody else can tell" {
  play(() => {
    (Room { id, hal, ann, .. }, admin) = (first_group(), signed_in("admin"))
    for other in [copy ann, copy admin, invited("Ida", :host).0] {
      expect other.send(Server.series.run_again(id)) fails e and e.kind is :forbidden
    }

    others = [ann, admin]
    lists = others.map(it => it.send(Server.rounds.list()))
    screens = others.map(it => it.send(Server.rounds.get(id)))
    expect hal.send(Server.rounds.get(id)).may_run_again and not screens.any(it => it.may_run_again)
    draft_id = hal.send(Server.series.run_again(id))
    draft = hal.send(Server.rounds.get(draft_id))
    expect draft.heading.stage is :draft and draft.heading.group == 2 and group_of(hal, id) == 1
    expect hal.send(Server.plans.get(draft_id)) == hal.send(Server.plans.get(id))
    expect others.map(it => it.send(Server.rounds.list())) == lists
    expect others.map(it => it.send(Server.rounds.get(id))) == screens

    open_round(hal, draft_id)
    opened = hal.send(Server.rounds.get(draft_id))
    expect opened.players.is_empty() and opened.struck_out.is_empty()
  })
}

test "a series has one draft or open group at a time" {
  play(() => {
    Room { id, hal, .. } = Room()
    again = Server.series.run_again(id)
    expect hal.send(again) fails e and e.message == "Only a closed round can be run again."
    close_round(hal, id)
    next_id = hal.send(again)
    expect hal.send(again) fails e and e.message.starts_with("Group 2 is still a draft.")
    open_round(hal, next_id)
    expect hal.send(again) fails e and e.message.starts_with("Group 2 is still open.")
    close_round(hal, next_id)
    expect group_of(hal, hal.send(again)) == 3
    expect hal.send(Server.series.run_again(next_id)) fails e
      and e.message.starts_with("Group 3 is still a draft.")
  })
}

test "running two of its groups again at the same moment makes one draft" {
  play(() => {
    Room { id, hal, .. } = Room()
    close_round(hal, id)
    ids = [copy id, open_next_group(hal, id)]
    close_round(hal, ids[1])
    simulate(only: [], () => {
      replies = tasks.map_index(2, i => hal.post_call(Server.series.run_again(ids[i])).status())
      expect replies.sorted() == [200, 400]
      expect hal.send(Server.rounds.list()).map(it => it.heading.group).sorted() == [1, 2, 3]
    })
  })
}

test "a group's number counts the groups that have ever closed, and no others" {
  play(() => {
    Room { id, hal, .. } = first_group()
    delete_round(hal, hal.send(Server.series.run_again(id)))
    delete_round(hal, open_next_group(hal, id))
    second_id = open_next_group(hal, id)
    expect group_of(hal, second_id) == 2
    close_round(hal, second_id)
    delete_round(signed_in("admin"), second_id)
    third_id = open_next_group(hal, id)
    delete_round(hal, id)
    close_round(hal, third_id)
    expect group_of(hal, third_id) == 3
    expect group_of(hal, hal.send(Server.series.run_again(third_id))) == 4
  })
}

test "a later group can be reworded, but its landmarks and bearings never change" {
  play(() => {
    Room { id, hal, .. } = first_group()
    next_id = hal.send(Server.series.run_again(id))
    is_open = each(false, true)
    if is_open { open_round(hal, next_id) }
    if each(false, true) { delete_round(hal, id) }
    copied = hal.send(Server.plans.get(next_id))
    plan = Plan { ..copied, title: "Campus, Tuesday", instructions: "Face the door." }
    expect hal.send(Server.plans.update(next_id, Edit.of(copied, plan))) == plan

    var longer = copy plan, renamed = copy plan
    longer.landmarks.push(PlannedLandmark { form_key: 3, name: "Well", bearing: 270 })
    renamed.landmarks[0].name = "Arch"
    for changed in [with_bearings(plan, [0, 100, 180]), longer, renamed] {
      expect hal.send(Server.plans.update(next_id, Edit.of(plan, changed))) fails e
        and e.message
          == "Every group has the same landmarks and bearings, so they can't be changed."
    }

    if not is_open { open_round(hal, next_id) }
    close_round(hal, next_id)
    expect hal.send(Server.plans.get(hal.send(Server.series.run_again(next_id)))) == plan
  })
}

test "someone who is no longer a host can't run a round again" {
  play(() => {
    (Room { id, hal, hal_id, .. }, admin) = (first_group(), signed_in("admin"))
    admin.send(Server.people.set_role(hal_id, :contestant))
    expect not hal.send(Server.rounds.get(id)).may_run_again
    expect hal.send(Server.series.run_again(id)) fails e
      and e.message == "You're no longer a host, so you can't run a round again."
    admin.send(Server.people.set_role(hal_id, :admin))
    expect group_of(hal, hal.send(Server.series.run_again(id))) == 2
  })
}

// ## Who may play

const played_before = "You played in an earlier group, so you can't answer in this one."
const not_for_admins = "Admins can read earlier groups' results, so they can't answer in this one."

test "earlier contestants and admins can't answer in a later group, and others can" {
  play(() => {
    room = first_group()
    id = second_group_plays(room)
    for (name, why) in [("Ann", played_before), ("Cy", played_before), ("admin", not_for_admins)] {
      expect signed_in(name).send(first_answer(id, 0, 0)) fails e and e.message == why
    }

    answer(invited("Ida", :host).0, id, [0])
    eve = signed_in("Eve")
    expect eve.send(Server.rounds.get(room.id)) fails e and e.kind is :forbidden
    for round_id in [copy room.id, copy id] {
      expect eve.send(Server.plans.get(round_id)) fails e and e.kind is :forbidden
    }

    expect eve.send(Server.rounds.get(id)).results is none
  })
}

test "a deleted group's contestants are still kept out, after a restart too" {
  play(() => {
    room = first_group()
    (hal, second_id) = (room.hal, second_group_plays(room))
    close_round(hal, second_id)
    delete_round(hal, room.id)
    third_id = open_next_group(hal, second_id)
    if each(false, true) { delete_round(hal, second_id) }
    kill()
    start([])
    expect group_of(hal, third_id) == 3
    for name in ["Ann", "Cy", "Dee", "Zed"] {
      expect signed_in(name).send(first_answer(third_id, 0, 0)) fails e
        and e.message == played_before
    }

    _ = player("Fay", third_id, [0, 90, 181])
  })
}

test "a round that's typed in with the same title and bearings is no part of the series" {
  play(() => {
    Room { id, hal, ann, .. } = first_group()
    _ = open_next_group(hal, id)
    twin_id = hal.send(Server.plans.create(hal.send(Server.plans.get(id))))
    open_round(hal, twin_id)
    expect group_of(ann, twin_id) == 1
    for person in [ann, signed_in("admin")] { answer(person, twin_id, [0, 90, 180]) }
  })
}

test "whoever's answer beats the close is kept out of the next group, and nobody else" {
  play(() => {
    Room { id, hal, .. } = first_group()
    (second_id, gus) = (open_next_group(hal, id), joined("Gus"))
    simulate(only: [], () => {
      [has_answered, is_closed] = tasks.map_index(2, i => {
        reply = if i == 0 {
          gus.post_call(first_answer(second_id, 0, 0))
        } else {
          hal.post_call(Server.hosting.close_anyway(second_id))
        }

        reply.status() == 200
      }) else never

      expect is_closed
      third_id = open_next_group(hal, id)
      expect gus.post_call(first_answer(third_id, 0, 0)).status()
        == if has_answered { 403 } else { 200 }
    })
  })
}

// ## Through the page

test "someone who is kept out is told why, on the card and in place of the form" with test_tabs {
  play(() => {
    _ = second_group_plays(first_group())
    for (name, on_card, on_sheet) in [
      ("Ann", "since you played in an earlier group", "You played in an earlier group"),
      ("Cy", "since you played in an earlier group", "You played in an earlier group"),
      ("admin", "since admins can read earlier groups' results", "Admins can read earlier groups'"),
    ] {
      tab = signed_in(name).open_tab("/")
      expect tab.texts(css(".cards .next")) == ["You can't answer, {on_card}"]
      tab.click(css(".cards a"))
      expect tab.has_text(css(".card[role=status]"), on_sheet)
      for words in ["Angle on the dial", "still count", "Your answers", "Not yet"] {
        expect not tab.screen().contains(words)
      }

      expect tab.count(css("figure")) == 0 and tab.has_text(css(".others"), "Dee")
    }
  })
}

test "someone who is kept out after giving one answer still sees it" with test_tabs {
  play(() => {
    Room { id, hal, .. } = first_group()
    (next_id, dee) = (open_next_group(hal, id), signed_in("Dee"))
    tab = dee.open_tab("/rounds/{next_id}")
    expect tab.is_visible("1 Gate Not yet") and tab.count(css("figure")) == 1
    answer(dee, next_id, [350])
    signed_in("admin").send(Server.people.set_role(contestant_id(hal, next_id, "Dee"), :admin))
    tab.reload()
    expect tab.has_text(css(".card[role=status]"), "Admins can read earlier groups' results")
    expect tab.texts(css(".answers li")) == ["1 Gate 350°", "2 Library Not yet", "3 Tower Not yet"]
    expect spokes_drawn(tab, "guess") == ["1 at 350"]
  })
}

test "a group that's deleted while open keeps nobody out, and a new admin's answers are frozen"
    with test_tabs {
  play(() => {
    (room, admin) = (first_group(), signed_in("admin"))
    (hal, dee) = (room.hal, signed_in("Dee"))
    delete_round(hal, second_group_plays(room))
    id = open_next_group(hal, room.id)
    expect group_of(hal, id) == 2
    answer(dee, id, [350, 80, 170])
    admin.send(Server.people.set_role(contestant_id(hal, id, "Dee"), :admin))
    expect dee.send(Server.answers.save(id, 0, Edit<Bearing?>.of(350, 0))) fails e
      and e.message == not_for_admins
    seen = Seen.of(dee.send(Server.rounds.get(id)).my_guesses)
    expect dee.send(Server.answers.withdraw(id, seen)) fails e and e.message == not_for_admins

    tab = dee.open_tab("/rounds/{id}")
    expect tab.has_text(css(".card[role=status]"), "The answers that you gave before still count")
    expect tab.is_disabled("1 Gate 350°") and not tab.is_visible("Take back all my answers")
    close_round(hal, id)
    expect table_rows(hal.open_tab("/rounds/{id}"), "As pointed") == ["1 Dee 30°"]
  })
}

test "a host runs a round again, retitles it, and its number shows with the title" with test_tabs {
  play(() => {
    Room { id, hal, ann, .. } = first_group()
    for other in [copy ann, signed_in("admin")] {
      expect not other.open_tab("/rounds/{id}").is_visible("Run it again")
    }

    tab = hal.open_tab("/rounds/{id}")
    tab.click("Run it again")
    expect tab.texts(css("h1")) == ["Campus (Group 2)"] and tab.is_visible("Draft")
    tab.click("Edit the title or instructions")
    tab.type("Title", "Campus, Tuesday")
    tab.click("Save")
    tab.click("Open the round")
    expect tab.has_text(css("dialog"), "apart from admins and the earlier groups' contestants")
    tab.click("Open it")
    expect not tab.is_visible("Run it again") and not tab.is_visible("Correct a bearing")
    expect ann.open_tab("/").texts(css(".cards h2")) == ["Campus, Tuesday (Group 2)"]

    earlier = hal.open_tab("/rounds/{id}")
    earlier.click("Run it again")
    expect earlier.has_text(css("body"), "Group 2 is still open.")
    expect earlier.texts(css("h1")) == ["Campus"]

    tab.click("Close and show results")
    tab.click("Close it")
    tab.click("Download as CSV")
    expect tab.downloads()[0].name == "Campus, Tuesday (Group 2).csv"
    tab.click("Rounds")
    expect tab.texts(css("tbody a")) == ["Campus, Tuesday (Group 2)", "Campus"]
  })
}
