import calls { Edit }
import test_tabs { css }
import server/scenarios { anonymous, becomes_true }
import ./account { joined, signed_in }
import ./actions { listed_for, open_round, player, seen_by, strike_out, with_bearings }
import ./campus { Room }
import ./city { city_plan, city_spokes, drafted_city, open_city }
import ./main { play }
import ./people { invited }
import ./plans
import ./screens { spokes_drawn }

with scenarios

test "a round is opened once, and then closed once" {
  play(() => {
    (hal, id) = drafted_city()
    closing = each(Server.hosting.close(id, [], []), Server.hosting.close_anyway(id))
    expect hal.send(closing) fails e and e.message == "This round hasn't been opened yet."
    open_round(hal, id)
    expect joined("Ann").send(Server.rounds.get(id)).heading.landmarks
      == ["Bridge", "Library", "Station", "Tower"]

    hal.send(closing)
    expect hal.send(closing) fails e and e.message == "This round has already been closed."
    expect open_round(hal, id) fails e and e.message == "This round has already been opened."
  })
}

test "a round isn't opened or deleted from a screen that's out of date" {
  play(() => {
    (hal, id) = drafted_city()
    (seen, plan) = (seen_by(hal, id), hal.send(Server.plans.get(id)))
    var changed = copy plan
    changed.landmarks[0].name = "Boathouse"
    _ = hal.send(Server.plans.update(id, Edit.of(plan, changed)))
    expect hal.send(Server.hosting.open(seen)) fails e and e.code == "changed_elsewhere"
    expect hal.send(Server.hosting.delete(seen)) fails e and e.code == "changed_elsewhere"
  })
}

test "a bearing can be corrected until the close, but the landmarks are fixed by the opening" {
  play(() => {
    (hal, id) = open_city()
    plan = hal.send(Server.plans.get(id))
    var renamed = copy plan, shortened = copy plan
    renamed.landmarks[0].name = "Boathouse"
    _ = shortened.landmarks.pop()
    for changed in [renamed, shortened] {
      expect hal.send(Server.plans.update(id, Edit.of(plan, changed))) fails e
        and e.message.contains("landmarks can't be added, removed or renamed")
    }

    corrected = hal.send(Server.plans.update(id, Edit.of(plan, city_plan(tower: 25))))
    expect corrected.landmarks[3].bearing == 25
    hal.send(Server.hosting.close(id, [], []))
    expect hal.send(Server.plans.update(id, Edit.of(corrected, plan))) fails e
      and e.message == "This round is closed, so it can't be edited."
  })
}

test "nobody else can read an open round's plan, edit it or close it" {
  play(() => {
    (hal, id) = open_city()
    change = Edit.of(hal.send(Server.plans.get(id)), city_plan(tower: 25))
    for other in [joined("Ann"), invited("Ida", :host).0, signed_in("admin")] {
      expect other.send(Server.plans.get(id)) fails e and e.kind is :forbidden
      expect other.send(Server.plans.update(id, change)) fails e and e.kind is :forbidden
      for closing in [Server.hosting.close(id, [], []), Server.hosting.close_anyway(id)] {
        expect other.send(closing) fails e and e.message == "Only this round's host can do that."
      }
    }

    expect anonymous().send(Server.rounds.get(id)) fails e and e.kind is :signed_out
  })
}

test "only its host or an admin is offered Delete, and can use it" {
  play(() => {
    (hal, id) = open_city()
    for other in [joined("Ann"), invited("Ida", :host).0] {
      expect not other.send(Server.rounds.get(id)).may_delete
      expect other.send(Server.hosting.delete(seen_by(other, id))) fails e and e.kind is :forbidden
    }

    deleter = if each(true, false) { copy hal } else { signed_in("admin") }
    expect deleter.send(Server.rounds.get(id)).may_delete
    deleter.send(Server.hosting.delete(seen_by(deleter, id)))
    expect hal.send(Server.rounds.get(id)) fails e and e.message.contains("may have been deleted")
  })
}

test "a host who loses that role can finish their round, but can't make another" {
  play(() => {
    (hal, hal_id) = invited("Hal", :host)
    id = hal.send(Server.plans.create(city_plan()))
    open_round(hal, id)
    signed_in("admin").send(Server.people.set_role(hal_id, :contestant))
    hal.send(Server.hosting.close(id, [], []))
    expect hal.send(Server.plans.create(city_plan())) fails e and e.kind is :forbidden
  })
}

test "a host who loses that role can't edit or open a draft until they have it again" {
  play(() => {
    (Room { id, hal, hal_id, ann, .. }, admin) = (Room(), signed_in("admin"))
    town_id = hal.send(Server.plans.create(city_plan("Town")))
    admin.send(Server.people.set_role(hal_id, :contestant))
    town = hal.send(Server.plans.get(town_id))
    refusal = "You're no longer a host, so you can't edit or open a draft."
    expect hal.send(
      Server.plans.update(town_id, Edit.of(town, city_plan("Town", tower: 25)))
    ) fails e and e.message == refusal
    expect open_round(hal, town_id) fails e and e.message == refusal

    plan = hal.send(Server.plans.get(id))
    _ = hal.send(Server.plans.update(id, Edit.of(plan, with_bearings(plan, [0, 100, 180]))))
    _ = player("Zed", id, [0])
    _ = strike_out(hal, id, "Zed")
    hal.send(Server.hosting.close(id, listed_for(hal, id), []))
    results = ann.send(Server.rounds.get(id)).results else panic("it's closed")
    expect results.entries.map(it => it.standing?.score.error) == [some(20), some(30)]

    admin.send(Server.people.set_role(hal_id, each(Role.host, :admin)))
    open_round(hal, town_id)
  })
}

// ## Through the page

test "a host who loses that role is only offered to read or delete a draft" with test_tabs {
  play(() => {
    Room { id, hal, hal_id, .. } = Room()
    town_id = hal.send(Server.plans.create(city_plan("Town")))
    (tab, form) = (hal.open_tab("/"), hal.open_tab("/rounds/{town_id}/edit"))
    signed_in("admin").send(Server.people.set_role(hal_id, :contestant))
    expect becomes_true(15s, () => tab.is_visible("Read it or delete it"))
    expect becomes_true(15s, () => form.has_text(css("main"), "you can't edit this draft"))
    expect not form.is_visible("Title") and not form.is_visible("Save")

    tab.visit("/rounds/{id}")
    expect ["Correct a bearing", "Strike out Bo", "Close and show results"].all(
      it => tab.is_visible(it)
    )

    tab.visit("/rounds/{town_id}")
    expect tab.has_text(css(".alert"), "You're no longer a host, so you can't edit or open it.")
    expect spokes_drawn(tab, "truth") == city_spokes
    tab.click("More")
    expect not ["Open the round", "Edit the draft", "Edit"].any(it => tab.is_visible(it))
    tab.click("Delete the round")
    tab.click("Delete")
    expect hal.send(Server.rounds.list()).map(it => it.heading.title) == ["Campus"]
  })
}

test "a host corrects a bearing while the round is open" with test_tabs {
  play(() => {
    (hal, id) = open_city()
    tab = hal.open_tab("/rounds/{id}")
    tab.click("Correct a bearing")
    expect not tab.is_visible("Add a landmark") and tab.is_disabled("Remove landmark 1")
    tab.click("Show the true bearings")
    tab.type("Bearing 4", "25")
    tab.click("Save")
    tab.click("Show the true bearings")
    expect spokes_drawn(tab, "truth")[3] == "4 at 25"
  })
}

test "a host watches people's progress, and is warned about who hasn't finished" with test_tabs {
  play(() => {
    (hal, id) = open_city()
    tab = hal.open_tab("/rounds/{id}")
    expect tab.has_text(css(".empty"), "Nobody has answered yet.")
    _ = (player("Cy", id, [1]), player("Bo", id, [1, 2, 3, 4]), player("Ann", id, [1, 2, 3]))
    expect becomes_true(15s, () => tab.is_visible("1 of 3 finished"))
    expect tab.texts(css("[aria-label=Contestants] li > :not(.avatar, progress, button)"))
      == ["Ann", "3 of 4", "Bo", "Finished", "Cy", "1 of 4"]

    tab.click("Close and show results")
    expect tab.has_text(css("dialog"), "Ann and Cy haven't finished, and won't be ranked.")

    // Di begins while the question is up.
    _ = player("Di", id, [1])
    expect becomes_true(15s, () => tab.has_text(css("main"), "1 of 4 finished"))
    tab.click("Close it")
    expect tab.has_text(css("body"), "Di has started since you looked")
    tab.click("Leave it open")
    tab.click("Close and show results")
    tab.click("Close it")
    expect tab.is_visible("Closed")
  })
}

test "a host copies a round's link, and deletes it" with test_tabs {
  play(() => {
    (hal, id) = open_city()
    tab = hal.open_tab("/rounds/{id}")
    tab.click("More")
    tab.click("Copy the link")
    expect tab.copied() is some(link)
      and link.starts_with("http")
      and link.ends_with("/rounds/{id}")
    tab.click("More")
    tab.click("Delete the round")
    tab.click("Delete")
    expect tab.address() == "/" and hal.send(Server.rounds.list()).is_empty()
  })
}
