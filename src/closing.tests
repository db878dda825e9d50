import calls { Edit }
import test_tabs { css }
import server/scenarios { TestClient, becomes_true, wait }
import ./account { joined, signed_in }
import ./actions { close_round, contestant_id, first_answer, listed_for, player, rename, withdraw }
import ./campus { Room }
import ./city { city_plan }
import ./hosting
import ./main { play }
import ./people { invited }
import ./plans
import ./rounds
import ./screens { spokes_drawn, spreadsheet_rows, table_rows }

with scenarios, test_tabs

test "a host whose close is refused can close anyway" {
  play(() => {
    Room { id, hal, .. } = Room()
    tab = hal.open_tab("/rounds/{id}")
    tab.click("Close and show results")
    zed = player("Zed", id, [0])
    wait(2s)
    tab.click("Close it")
    expect tab.has_text(css("body"), "Zed has started since you looked")
    expect tab.has_text(css("body"), "Whoever hasn't finished won't be ranked.")

    withdraw(zed, id)
    _ = player("Cy", id, [0])
    wait(2s)
    tab.click("Close anyway")
    expect table_rows(tab, "As pointed") == ["1 Ann 30°", "2 Bo 40°"]
    expect tab.is_visible("Not ranked, because they didn't finish: Cy.")
    expect not tab.screen().contains("Zed")
  })
}

test "a close is refused if someone has finished who wasn't on the list, and names each" {
  play(() => {
    Room { id, hal, .. } = Room()
    tab = hal.open_tab("/rounds/{id}")
    tab.click("Close and show results")
    _ = (player("Gus", id, [0, 90, 180]), player("Fay", id, [0, 90, 181]))
    has_starter = each(false, true)
    if has_starter { _ = player("Cy", id, [0]) }
    expect becomes_true(15s, () => tab.has_text(css("main"), "Fay"))
    tab.click("Close it")
    for name in ["Fay", "Gus"] {
      expect tab.has_text(
        css("dialog"),
        "{name} has finished, and wasn't on the list when you looked.",
      )
    }

    expect tab.has_text(css("dialog"), "Cy has started since you looked") == has_starter
    expect not tab.has_text(css("dialog"), "Ann")
    tab.click("Close anyway")
    expect table_rows(tab, "As pointed") == ["1 Gus 0°", "2 Fay 1°", "3 Ann 30°", "4 Bo 40°"]
  })
}

test "someone who was on the list can finish while the question is up" {
  play(() => {
    Room { id, hal, .. } = Room()
    cy = player("Cy", id, [0, 90])
    tab = hal.open_tab("/rounds/{id}")
    tab.click("Close and show results")
    _ = cy.send(first_answer(id, 2, 180))
    tab.click("Close it")
    expect table_rows(tab, "As pointed") == ["1 Cy 0°", "2 Ann 30°", "3 Bo 40°"]
  })
}

// All that a contestant can do.
type Deed = answer_one | finish | withdraw | rename
type Who = Int where 0 <= it <= 2
type Deeds = List<(Who, Deed)> where it.size <= 4

fn act_out(deeds: [(Who, Deed)], people: [TestClient], id: Str) {
  for (who, deed) in deeds {
    person = people[who]
    guesses = person.send(Server.rounds.get(id)).my_guesses
    unanswered = [0, 1, 2].filter(position => guesses[position] is none)
    match deed {
      :answer_one => if unanswered.first() is some(position) {
        _ = person.send(first_answer(id, position, 0))
      }
      :finish => for position in unanswered { _ = person.send(first_answer(id, position, 0)) }
      :withdraw => withdraw(person, id)
      :rename => rename(person, "Hal")
    }
  }

  wait(2s)
}

test "whatever contestants do before each press, a host closes the round in three at most" (
  deeds: [Deeds; 3],
  newcomers_start: Bool,
) {
  set_time_limit(5m)
  play(() => {
    Room { id, hal, ann, .. } = Room()
    people: List<TestClient> = [ann, joined("Cy"), joined("Zed")]
    tab = hal.open_tab("/rounds/{id}")
    for press, button in ["Close and show results", "Close it", "Close anyway"] {
      if tab.is_visible("Closed") { break }
      if newcomers_start { _ = player("New{press}", id, [0]) }
      act_out(deeds[press], people, id)
      if tab.is_visible(button) { tab.click(button) }
    }

    expect hal.send(Server.rounds.get(id)).heading.stage is :closed
  })
}

const for_those_who_played = "This round is closed, and its results are for those who played."

test "a closed round is for its host, admins and those who had an answer in it" {
  play(() => {
    Room { id, hal, .. } = Room()
    (cy, dee) = (player("Cy", id, [0]), player("Dee", id, [0]))
    withdraw(dee, id)
    close_round(hal, id)
    for insider in [cy, hal, signed_in("admin")] {
      tab = insider.open_tab("/")
      tab.click("Campus")
      tab.click("Rankings")
      expect table_rows(tab, "As pointed") == ["1 Ann 30°", "2 Bo 40°"]
      expect spreadsheet_rows(tab).size == 1 + 3 + 3 + 1
    }

    for outsider in [dee, joined("Eve"), invited("Ida", :host).0] {
      expect outsider.send(Server.rounds.list()).is_empty()
      expect outsider.send(Server.plans.get(id)) fails e and e.message == for_those_who_played
      tab = outsider.open_tab("/rounds/{id}")
      expect tab.texts(css(".shell > main")) == ["{for_those_who_played} Back to the rounds"]
      expect not ["Campus", "Gate", "Ann"].any(word => tab.received_text().contains("\"{word}\""))
    }
  })
}

test "an answer sheet with no answers says at the close that the results are for those who played" {
  play(() => {
    Room { id, hal, .. } = Room()
    tab = joined("Eve").open_tab("/rounds/{id}")
    expect tab.is_visible("Angle on the dial")
    host_tab = hal.open_tab("/rounds/{id}")
    host_tab.click("Close and show results")
    expect host_tab.has_text(css("dialog"), "Those who played will see the true bearings")
    host_tab.click("Close it")
    expect becomes_true(15s, () => tab.is_visible(for_those_who_played))
    expect tab.texts(css(".shell > main")) == ["{for_those_who_played} Back to the rounds"]
    expect not tab.screen().contains("Campus")
  })
}

test "an admin closes a round only while its host is disabled, and sees no secret before that" {
  play(() => {
    (Room { id, hal, hal_id, ann, bo }, admin) = (Room(), signed_in("admin"))
    (plan, draft_id) = (hal.send(Server.plans.get(id)), hal.send(Server.plans.create(city_plan())))
    closing =
      each(Server.hosting.close(id, listed_for(admin, id), []), Server.hosting.close_anyway(id))
    expect admin.send(closing) fails e and e.kind is :forbidden

    admin.send(Server.people.set_disabled(hal_id, true))
    expect admin.send(Server.rounds.get(id)).results is none
    expect admin.send(Server.plans.get(id)) fails e and e.kind is :forbidden
    expect admin.send(Server.plans.update(id, Edit.of(plan, plan))) fails e and e.kind is :forbidden
    striking = Server.hosting.set_struck_out(id, contestant_id(admin, id, "Bo"), true)
    expect admin.send(striking) fails e and e.kind is :forbidden
    expect admin.send(Server.hosting.close_anyway(draft_id)) fails e and e.kind is :not_found
    for other in [copy ann, invited("Ida", :host).0] {
      expect other.send(closing) fails e and e.kind is :forbidden
    }

    admin.send(closing)
    for contestant in [ann, bo] {
      tab = contestant.open_tab("/rounds/{id}?tab=rankings")
      expect table_rows(tab, "As pointed").map(row => row.replace(" (you)", ""))
        == ["1 Ann 30°", "2 Bo 40°"]
      expect tab.has_text(css("main > header"), "Hosted by Hal")
    }
  })
}

test "an admin is offered the host's close, with its warning and Close anyway" {
  play(() => {
    (Room { id, hal_id, ann, .. }, admin) = (Room(), signed_in("admin"))
    _ = player("Cy", id, [0])
    (tab, anns) = (admin.open_tab("/rounds/{id}"), ann.open_tab("/rounds/{id}"))
    wait(5s)
    expect not tab.is_visible("Close and show results")
    admin.send(Server.people.set_disabled(hal_id, true))
    expect becomes_true(15s, () => tab.is_visible("Close and show results"))
    expect tab.is_visible("Hal's account is disabled, so an admin can close this round.")
    expect spokes_drawn(tab, "truth").is_empty() and not tab.is_visible("Strike out Cy")
    wait(5s)
    expect not anns.is_visible("Close and show results")

    tab.click("Close and show results")
    expect tab.has_text(css("dialog"), "Cy hasn't finished, and won't be ranked.")
    _ = player("Zed", id, [0])
    wait(2s)
    tab.click("Close it")
    expect tab.has_text(css("dialog"), "Zed has started since you looked")
    tab.click("Close anyway")
    expect tab.is_visible("Not ranked, because they didn't finish: Cy and Zed.")
  })
}
