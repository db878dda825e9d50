import calls { Edit }
import server/access_test { Customer }
import server/request_search
import server/scenarios { Reply, TestClient, anonymous }
import server/two_worlds
import ../share/angles { Bearing }
import ./account { joined, signed_in }
import ./actions {
  answer, close_round, first_answer, open_next_group, open_round, player, seen_by, strike_out,
  with_bearings, withdraw,
}
import ./answers
import ./campus { Room, first_group }
import ./city { city_plan, open_city, open_city_as }
import ./main { play }
import ./people { invited }
import ./plans { Plan, PlannedLandmark }
import ./hosting
import ./series

// This fails if a user can see or change what's another's, or use what's only for admins. It finds
// each export by itself. What the app is meant to share is listed here.
test "each route keeps users apart" with scenarios {
  set_time_limit(5m)
  access_test.run(play, set_up_users, [
    :shared("/_calls/account/join"),
    :shared("/_calls/reset/*"),
    :shared("/_calls/rounds/*"),               // Everyone sees a round while it's open.
    :shared_input("/_calls/answers/*", "id"),  // Anyone may play in it.
  ])
}

// The test above lets a `:shared` route send anything. This one plays a scene twice, changing only
// a secret, and fails if any route then sends an outsider something different.
test "only an admin can tell what a contestant's email address is" with scenarios {
  set_time_limit(5m)
  two_worlds.run(play, worlds => {
    (admin, (bo, _)) = (signed_in("admin"), invited("bo", :host))
    _ = worlds.secretly_either(
      owner: admin,
      outsiders: [bo, anonymous()],
      () => admin.post_call(Server.people.invite("Ann", "ann@example.com", :contestant)),
      () => admin.post_call(Server.people.invite("Ann", "amy@example.com", :contestant)),
    )

    id = open_city_as(bo, "City")
    answer(admin, id, [10])
    _ = strike_out(bo, id, "Admin")
    run_one_again(bo)
  })
}

test "nobody else can tell that a draft exists" with scenarios {
  set_time_limit(5m)
  two_worlds.run(play, worlds => {
    ((hal, _), (ida, _)) = (invited("hal", :host), invited("ida", :host))
    _ = worlds.secretly(
      owner: hal,
      outsiders: [ida, joined("ann"), signed_in("admin"), anonymous()],
      () => hal.post_call(Server.plans.create(city_plan())),
    )
  })
}

test "nothing that anyone else reads or does depends on an open round's true bearings"
    with scenarios {
  set_time_limit(5m)
  two_worlds.run(play, worlds => {
    (hal, id) = open_city()
    (ann, (ida, _)) = (player("ann", id, [10, 20, 30]), invited("ida", :host))
    plan = hal.send(Server.plans.get(id))
    _ = worlds.secretly_either(
      owner: hal,
      outsiders: [copy ann, ida, signed_in("admin"), anonymous()],
      () => hal.post_call(Server.plans.update(id, Edit.of(plan, city_plan(tower: 40)))),
      () => hal.post_call(Server.plans.update(id, Edit.of(plan, city_plan(tower: 220)))),
    )

    _ = ann.send(first_answer(id, 3, 40))
    withdraw(ann, id)
  })
}

// The generated requests can't get a round that far.
fn run_one_again(host: TestClient) {
  id = open_city_as(host, "Harbor")
  host.send(Server.hosting.close_anyway(id))
  _ = host.send(Server.series.run_again(id))
}

// These are meant to show the answers.
const closes: [Str] = ["POST /_calls/hosting/close", "POST /_calls/hosting/close_anyway"]

test "until the close, nobody else can tell what an answer is, not even the host" with scenarios {
  set_time_limit(5m)
  two_worlds.run(play, except: closes, scene: worlds => {
    (hal, id) = open_city()
    (ann, bo) = (player("ann", id, [10, 20, 30]), player("bo", id, [10, 20, 30, 40]))
    _ = worlds.secretly_either(
      owner: ann,
      outsiders: [hal, bo, signed_in("admin"), anonymous()],
      () => ann.post_call(first_answer(id, 3, 40)),
      () => ann.post_call(first_answer(id, 3, 220)),
    )

    hal.send(Server.hosting.set_struck_out(id, strike_out(hal, id, "ann"), false))
    run_one_again(hal)
  })
}

test "disabling a round's host shows an admin none of its bearings or answers" with scenarios {
  set_time_limit(5m)
  two_worlds.run(play, except: closes, scene: worlds => {
    (Room { id, hal, hal_id, bo, .. }, admin) = (Room(), signed_in("admin"))
    _ = worlds.secretly_either(
      owner: bo,
      outsiders: [copy admin],
      () => move_first_landmark(hal, bo, id, 5),
      () => move_first_landmark(hal, bo, id, 185),
    )

    invite_and_withdraw(admin, "cy")
    _ = strike_out(hal, id, "Ann")
    admin.send(Server.people.set_disabled(hal_id, true))
  })
}

// Changes its bearing, and a contestant's answer of 0 for it.
fn move_first_landmark(host: TestClient, person: TestClient, id: Str, angle: Bearing) -> Reply {
  plan = host.send(Server.plans.get(id))
  _ = host.send(Server.plans.update(id, Edit.of(plan, with_bearings(plan, [angle]))))
  person.post_call(Server.answers.save(id, 0, Edit<Bearing?>.of(0, angle)))
}

// The tests above change a value or two in the only round. These change every value, from a perfect
// score to a poor one, beside other rounds whose secrets an outsider does know.

// Returns Hal, Ida and the id of Hal's open round. Ann and Ida have finished it, and his closed
// one. Ida hosts an open round too, which Hal has played.
fn busy_lab() -> (TestClient, TestClient, Text) {
  ((hal, past_id), (ida, _), ann) = (open_city(), invited("ida", :host), joined("ann"))
  (id, idas_id) = (open_city_as(hal, "Town"), open_city_as(ida, "Harbor"))
  for round_id in [copy past_id, copy id] {
    answer(ann, round_id, [350, 100, 200, 20])
    answer(ida, round_id, [340, 110, 190, 30])
  }

  close_round(hal, past_id)
  answer(hal, idas_id, [1, 2, 3, 4])
  (hal, ida, id)
}

test "a round's bearings stay hidden from those who know other rounds'" with scenarios {
  set_time_limit(5m)
  two_worlds.run(play, worlds => {
    (hal, ida, id) = busy_lab()
    (ann, plan) = (signed_in("ann"), hal.send(Server.plans.get(id)))
    _ = worlds.secretly_either(
      owner: hal,
      outsiders: [copy ann, ida, signed_in("admin")],
      () => hal.post_call(Server.plans.update(id, Edit.of(plan, plan))),
      () => hal.post_call(Server.plans.update(id, Edit.of(plan, with_bearings(plan, [
        170, 0, 359, 95,
      ])))),
    )

    withdraw(ann, id)
    answer(ann, id, [350, 100, 200, 20])
  })
}

test "closing one round shows none of the answers in another" with scenarios {
  set_time_limit(5m)
  two_worlds.run(play, except: closes, scene: worlds => {
    (hal, ida, id) = busy_lab()
    (bo, other_id) = (joined("bo"), open_city_as(hal, "Park"))
    answer(bo, other_id, [5, 6, 7, 8])
    _ = worlds.secretly_either(
      owner: bo,
      outsiders: [copy hal, copy ida, signed_in("admin")],
      () => answer_all(bo, id, [350, 100, 200, 20]),
      () => answer_all(bo, id, [170, 0, 95, 359]),
    )

    close_round(hal, other_id)
    withdraw(ida, id)
    answer(ida, id, [350, 100, 200, 20])
  })
}

// Returns the last reply.
fn answer_all(person: TestClient, id: Str, guesses: [Bearing; 4]) -> Reply {
  answer(person, id, guesses[..3])
  person.post_call(first_answer(id, 3, guesses[3]))
}

test "those who didn't play can't tell a closed round's bearings, contestants or answers"
    with scenarios {
  set_time_limit(5m)
  two_worlds.run(play, worlds => {
    ((hal, id), (ida, _)) = (open_city(), invited("ida", :host))
    (ann, bo, dee) = (joined("ann"), joined("bo"), player("dee", id, [10]))
    withdraw(dee, id)
    _ = worlds.secretly_either(
      owner: hal,
      outsiders: [dee, ida, joined("eve"), anonymous()],
      () => play_out(hal, id, [350, 100, 200, 20], ann, [350, 100, 200, 20]),
      () => play_out(hal, id, [170, 0, 359, 95], bo, [5]),
    )
  })
}

test "nobody else can tell what someone who was struck out answered, even after the close"
    with scenarios {
  set_time_limit(5m)
  two_worlds.run(play, worlds => {
    // An admin can still read their own.
    // Zed is an admin, so that he can still read his own answers.
    ((hal, id), (zed, _)) = (open_city(), invited("zed", :admin))
    (ann, admin) = (player("ann", id, [10, 20, 30]), signed_in("admin"))
    invite_and_withdraw(admin, "cy")
    _ = worlds.secretly_either(
      owner: zed,
      outsiders: [copy hal, ann, admin],
      () => answer_all(zed, id, [350, 100, 200, 20]),
      () => answer_all(zed, id, [170, 0, 95, 359]),
    )

    _ = strike_out(hal, id, "zed")
    close_round(hal, id)
    hal.send(Server.hosting.close_anyway(open_city_as(hal, "Town")))
  })
}

// Sets the bearings, has one person answer, and returns the reply to the close.
fn play_out(
  host: TestClient,
  id: Str,
  truths: [Bearing],
  person: TestClient,
  guesses: [Bearing],
) -> Reply {
  plan = host.send(Server.plans.get(id))
  _ = host.send(Server.plans.update(id, Edit.of(plan, with_bearings(plan, truths))))
  answer(person, id, guesses)
  host.post_call(Server.hosting.close_anyway(id))
}

test "nobody else can tell what order a host listed the landmarks in, even after the close"
    with scenarios {
  set_time_limit(5m)
  is_closed = each(false, true)
  two_worlds.run(play, worlds => {
    ((hal, _), ann, admin) = (invited("hal", :host), joined("ann"), signed_in("admin"))
    id = worlds
      .secretly_either(
        owner: hal,
        outsiders: [copy ann, copy admin, anonymous()],
        () => hal.post_call(Server.plans.create(listed_in_order([0, 1, 2, 3]))),
        () => hal.post_call(Server.plans.create(listed_in_order([2, 3, 1, 0]))),
      )
      .text_at("")

    open_round(hal, id)
    answer(ann, id, [10])
    withdraw(ann, id)
    answer(ann, id, [10, 20, 30, 40])
    if is_closed {
      close_round(hal, id)
      copy_id = admin.send(Server.plans.create(admin.send(Server.plans.copy_of(id)).plan))
      _ = admin.send(Server.plans.get(copy_id))
    }
  })
}

// The form numbers its first rows from 0, as this does.
fn listed_in_order(order: [Int]) -> Plan {
  plan = city_plan()
  landmarks = List.filled_by(order.size, row => PlannedLandmark {
    ..plan.landmarks[order[row]],
    form_key: row,
  })

  Plan { ..plan, landmarks }
}

test "nobody else can tell that a round has been run again, while that's a draft" with scenarios {
  set_time_limit(5m)
  two_worlds.run(play, worlds => {
    Room { id, hal, ann, .. } = first_group()
    _ = worlds.secretly(
      owner: hal,
      outsiders: [ann, invited("ida", :host).0, signed_in("admin")],
      () => hal.post_call(Server.series.run_again(id)),
    )
  })
}

// Ann's error is 30, and 0 after turning, and Bo's is 40 either way. In both worlds the second
// group has one person between them. Cy isn't ranked, so to him it makes no difference how that one
// does.
test "a contestant learns no more from another group than their own overall places" with scenarios {
  set_time_limit(5m)
  keeps_places = each(true, false)
  two_worlds.run(play, worlds => {
    Room { id, hal, ann, bo, .. } = first_group()
    (dee, zed, second_id) = (signed_in("Dee"), signed_in("Zed"), open_next_group(hal, id))
    unranked = [signed_in("Cy"), invited("ida", :host).0]
    _ = worlds.secretly_either(
      owner: hal,
      outsiders: if keeps_places { [ann, bo] + unranked } else { unranked },
      () => play_out(hal, second_id, [0, 90, 180], dee, [0, 90, 215]),
      () => play_out(
        hal,
        second_id,
        [0, 90, 180],
        zed,
        if keeps_places { [5, 60, 177] } else { [0] },
      ),
    )
  })
}

test "the overall results show nothing of an open group's answers, or of struck-out ones"
    with scenarios {
  set_time_limit(5m)
  is_struck_out = each(false, true)
  two_worlds.run(play, except: closes, scene: worlds => {
    (hal, id) = open_city()
    ann = player("ann", id, [10, 20, 30, 40])
    close_round(hal, id)
    close_round(hal, open_next_group(hal, id))
    ((zed, zed_id), third_id) = (invited("zed"), open_next_group(hal, id))
    _ = worlds.secretly_either(
      owner: zed,
      outsiders: [copy hal, ann, signed_in("admin")],
      () => answer_all(zed, third_id, [350, 100, 200, 20]),
      () => answer_all(zed, third_id, [170, 0, 95, 359]),
    )

    invite_and_withdraw(signed_in("admin"), "cy")
    hal.send(Server.hosting.set_struck_out(third_id, zed_id, is_struck_out))
    if is_struck_out {
      close_round(hal, third_id)

      // As an admin, he can still read his own answers.
      signed_in("admin").send(Server.people.set_role(zed_id, :admin))
    }
  })
}

test "no request breaks a rule or panics" (seed: request_search.Seed) with scenarios {
  set_time_limit(5m)
  request_search.run(play, seed, set_up_users)
}

// This is called for each of two users, on one server. If the test can't make an export work, it
// prints a line to add here, and a release waits for that.
fn set_up_users(name: Str) -> Customer {
  (user, signed_out, admin) = (joined(name), joined("old-{name}"), signed_in("admin"))
  expect signed_out.post("/_calls/sign_out", "").status() == 204
  (host, _) = invited("host-{name}", :host)
  (leaver, leaver_id) = invited("left-{name}", :host)

  // The test tries its own requests on the ids that it has seen sent, so this can't be the leaver.
  admin.send(Server.people.set_role(invited("spare-{name}").1, :host))
  invite_and_withdraw(admin, "guest-{name}")
  set_up_rounds(name, host, user)
  Customer {
    people: [host, user],
    staff: [copy admin],
    staff_only: ["/_calls/people/*"],
    refused: [(signed_out, "/_calls/account/my_name")],
    leavers: [(leaver, admin.new_call(Server.people.set_disabled(leaver_id, true)))],
  }
}

// The generated requests can't work out how to do this.
fn invite_and_withdraw(admin: TestClient, name: Str) {
  guest_id = admin.send(Server.people.invite("Guest", "{name}@example.com", :contestant))
  admin.send(Server.people.withdraw(guest_id))
}

// Leaves a round at each stage, and sends each call that a host or a contestant can.
fn set_up_rounds(name: Str, host: TestClient, contestant: TestClient) {
  [draft_id, open_id, closed_id, deleted_id] = ["Draft", "Open", "Closed", "Deleted"].map(stage => {
    host.send(Server.plans.create(city_plan("{stage} round of {name}")))
  }) else never

  plan = host.send(Server.plans.get(draft_id))
  _ = host.send(Server.plans.update(draft_id, Edit.of(plan, city_plan(plan.title, tower: 25))))
  host.send(Server.hosting.delete(seen_by(host, deleted_id)))
  for id in [copy open_id, copy closed_id] {
    open_round(host, id)
    answer(contestant, id, [10, 20, 30, 40])
  }

  person_id = strike_out(host, open_id, name)
  host.send(Server.hosting.set_struck_out(open_id, person_id, false))
  withdraw(contestant, open_id)
  answer(contestant, open_id, [50])
  close_round(host, closed_id)
  close_round(host, open_next_group(host, closed_id))
  host.send(Server.hosting.close_anyway(open_city_as(host, "Cut-short round of {name}")))
}
