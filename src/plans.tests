import server/scenarios
import ./account { joined, signed_in }
import ./campus { campus_plan, drafted_round }
import ./main { play }
import ./people { invited }
import ./rounds

with scenarios

test "landmarks are saved in alphabetical order, each with its own bearing" {
  play(() => {
    (hal, id) = drafted_round()
    saved = hal.send(Server.plans.get(id))
    expect saved.landmarks.map(it => "{it.name} {it.bearing}")
      == ["Bridge 350", "Library 100", "Station 200", "Tower 20"]

    var changed = copy saved
    changed.landmarks[2].name = "école"
    edited = hal.send(Server.plans.update(id, Edit.of(saved, changed)))
    expect edited.landmarks.map(it => "{it.name} {it.bearing}")
      == ["Bridge 350", "école 200", "Library 100", "Tower 20"]
  })
}

fn plan_with(count: Int) -> Plan {
  landmarks =
    List.filled_by(count, i => PlannedLandmark { form_key: i, name: "Gate {i}", bearing: i })
  Plan { ..campus_plan(), landmarks }
}

test "a round has 3 to 20 landmarks, with different names" {
  play(() => {
    (hal, _) = invited("Hal", :host)
    for count in [3, 20] { _ = hal.send(Server.plans.create(plan_with(count))) }
    for count in [0, 2, 21] {
      expect hal.send(Server.plans.create(plan_with(count))) fails e
        and e.message == "A round needs 3 to 20 landmarks."
    }

    var repeated = campus_plan()
    repeated.landmarks[3].name = " TOWER"
    expect hal.send(Server.plans.create(repeated)) fails e and e.message.contains("listed twice")
  })
}

test "a contestant can't make a round" {
  play(() => {
    expect joined("Ann").send(Server.plans.create(campus_plan())) fails e
      and e.message == "Only a host can make a round."
  })
}

test "nobody else can find, read or edit a draft, not even an admin" {
  play(() => {
    (hal, id) = drafted_round()
    change = Edit.of(hal.send(Server.plans.get(id)), campus_plan("Mine now"))
    for other in [joined("Ann"), invited("Ida", :host).0, signed_in("admin")] {
      expect other.send(Server.rounds.list()).is_empty()
      expect other.send(Server.plans.get(id)) fails e and e.kind is :not_found
      expect other.send(Server.plans.update(id, change)) fails e and e.kind is :not_found
    }
  })
}

test "an edit from a form that's out of date doesn't undo a newer one" {
  play(() => {
    (hal, id) = drafted_round()
    shown = hal.send(Server.plans.get(id))
    _ = hal.send(Server.plans.update(id, Edit.of(shown, campus_plan(tower: 25))))
    expect hal.send(Server.plans.update(id, Edit.of(shown, campus_plan("Town")))) fails e
      and e.code == "changed_elsewhere"
    expect hal.send(Server.plans.get(id)).landmarks[3].bearing == 25
  })
}
