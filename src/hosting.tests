import calls { Edit }
import server/scenarios { anonymous }
import ./account { joined, signed_in }
import ./campus { campus_plan, drafted_round, open_round, seen_by }
import ./main { play }
import ./people { invited }
import ./plans

with scenarios

test "a round is opened once, and then closed once" {
  play(() => {
    (hal, id) = drafted_round()
    expect hal.send(Server.hosting.close(id, [])) fails e
      and e.message == "This round hasn't been opened yet."
    hal.send(Server.hosting.open(seen_by(hal, id)))
    expect joined("Ann").send(Server.rounds.get(id)).heading.landmarks
      == ["Bridge", "Library", "Station", "Tower"]

    hal.send(Server.hosting.close(id, []))
    expect hal.send(Server.hosting.close(id, [])) fails e
      and e.message == "This round has already been closed."
    expect hal.send(Server.hosting.open(seen_by(hal, id))) fails e
      and e.message == "This round has already been opened."
  })
}

test "a round isn't opened or deleted from a screen that's out of date" {
  play(() => {
    (hal, id) = drafted_round()
    (seen, plan) = (seen_by(hal, id), hal.send(Server.plans.get(id)))
    var changed = copy plan
    changed.landmarks[0].name = "Boathouse"
    _ = hal.send(Server.plans.update(id, Edit.of(plan, changed)))
    expect hal.send(Server.hosting.open(seen)) fails e and e.code == "changed_elsewhere"
    expect hal.send(Server.hosting.delete(seen)) fails e and e.code == "changed_elsewhere"
  })
}

test "a bearing can be corrected until the close, but the landmarks are fixed by the opening" {
  play(() => {
    (hal, id) = open_round()
    plan = hal.send(Server.plans.get(id))
    var renamed = copy plan, shortened = copy plan
    renamed.landmarks[0].name = "Boathouse"
    _ = shortened.landmarks.pop()
    for changed in [renamed, shortened] {
      expect hal.send(Server.plans.update(id, Edit.of(plan, changed))) fails e
        and e.message.contains("landmarks can't be added, removed or renamed")
    }

    corrected = hal.send(Server.plans.update(id, Edit.of(plan, campus_plan(tower: 25))))
    expect corrected.landmarks[3].bearing == 25
    hal.send(Server.hosting.close(id, []))
    expect hal.send(Server.plans.update(id, Edit.of(corrected, plan))) fails e
      and e.message == "This round is closed, so it can't be edited."
  })
}

test "nobody else can read an open round's plan, edit it or close it" {
  play(() => {
    (hal, id) = open_round()
    change = Edit.of(hal.send(Server.plans.get(id)), campus_plan(tower: 25))
    for other in [joined("Ann"), invited("Ida", :host).0, signed_in("admin")] {
      expect other.send(Server.plans.get(id)) fails e and e.kind is :forbidden
      expect other.send(Server.plans.update(id, change)) fails e and e.kind is :forbidden
      expect other.send(Server.hosting.close(id, [])) fails e
        and e.message == "Only this round's host can do that."
    }

    expect anonymous().send(Server.rounds.get(id)) fails e and e.kind is :signed_out
  })
}

test "only its host or an admin is offered Delete, and can use it" {
  play(() => {
    (hal, id) = open_round()
    for other in [joined("Ann"), invited("Ida", :host).0] {
      expect not other.send(Server.rounds.get(id)).may_delete
      expect other.send(Server.hosting.delete(seen_by(other, id))) fails e and e.kind is :forbidden
    }

    deleter = if each(true, false) { copy hal } else { signed_in("admin") }
    expect deleter.send(Server.rounds.get(id)).may_delete
    deleter.send(Server.hosting.delete(seen_by(deleter, id)))
    expect hal.send(Server.rounds.get(id)) fails e and e.message.contains("may have been deleted")
  })
}

test "a host who loses that role can finish their round, but can't make another" {
  play(() => {
    (hal, hal_id) = invited("Hal", :host)
    id = hal.send(Server.plans.create(campus_plan()))
    hal.send(Server.hosting.open(seen_by(hal, id)))
    signed_in("admin").send(Server.people.set_role(hal_id, :contestant))
    hal.send(Server.hosting.close(id, []))
    expect hal.send(Server.plans.create(campus_plan())) fails e and e.kind is :forbidden
  })
}
