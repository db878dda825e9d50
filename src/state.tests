// These tests break each rule in `State.rules` and `invariants` on purpose. The mutations never do,
// so nothing else would notice if a rule were weakened or removed.
import ./round_names
import ./series

fn round_by(host_id: Str, stage: Stage) -> Round {
  names: [LandmarkName] = ["Bridge", "Library", "Tower"]
  landmarks =
    names.map(name => Landmark { form_key: 0, name, bearing: Private<Bearing>(host_id, 90) })
  Round { host_id, title: "Campus", instructions: "", landmarks, stage, since: Moment.epoch() }
}

// Hal hosts one round at each stage, whose id is that stage's name. Ann has answered the first
// landmark of the open one and of the closed one. Both have changed their names since the close.
fn sample_state() -> State {
  var db = State {}
  for stage in Stage.all { db.rounds.insert(stage.name, round_by("hal", stage)) }
  for round_id in ["open", "closed"] { put_guess(edit db, round_id, "ann", 0, 10) }
  for person_id in ["hal", "ann"] {
    db.names.put(person_id, "New name")
    db.kept_names.put(("closed", person_id), "Old name")
  }

  db
}

// Moves Hal's round to `stage`, and keeps the names if that closes it.
fn move_to(edit db: State, id: Str, stage: Stage) {
  round = round_by("hal", stage)
  db.rounds.put(id, round)
  if stage is :closed { round_names.keep(edit db, id, round) }
}

fn put_guess(edit db: State, round_id: Str, person_id: Str, position: Int, guess: Bearing) {
  db.guesses.put((round_id, person_id, position), Private(person_id, guess))
}

// Returns whether the rules let `user_id` make this edit.
fn is_allowed(user_id: Str, role: Role, make_edit: fn(edit State)) -> Bool {
  is_allowed_on(sample_state(), user_id, role, make_edit)
}

fn is_allowed_on(before: State, user_id: Str, role: Role, make_edit: fn(edit State)) -> Bool {
  var after = copy before, tx = saved_state.fake_tx(user_id, Moment.epoch(), role.rank())
  make_edit(edit after)
  saved_state.run_rules(before, after, edit tx)
  tx.broken_rule is none
}

test "only an admin can set someone else's name" {
  expect is_allowed("ann", :contestant, db => db.names.put("ann", "Ann"))
  expect not is_allowed("bo", each(Role.contestant, :host), db => db.names.put("ann", "Ann"))
  expect is_allowed("bo", :admin, db => db.names.put("ann", "Ann"))
}

test "only a host makes a round, and only in their own name" {
  expect is_allowed("ida", :host, db => db.rounds.put("new", round_by("ida", :draft)))
  expect not is_allowed("ann", :contestant, db => db.rounds.put("new", round_by("ann", :draft)))
  expect not is_allowed("ida", :host, db => db.rounds.put("new", round_by("hal", :draft)))
}

test "only its own host changes a round, and they can't hand it over" {
  renamed = Round { ..round_by("hal", :draft), title: "Town" }
  expect is_allowed("hal", :host, db => db.rounds.put("draft", renamed))
  expect not is_allowed("ida", each(Role.host, :admin), db => db.rounds.put("draft", renamed))
  expect not is_allowed(
    each("hal", "ida"),
    :host,
    db => db.rounds.put("draft", round_by("ida", :draft)),
  )
}

test "an admin can close a round whose host is disabled, and can't change anything else in it" {
  (role, is_disabled, is_retitled) = (each(Role.host, :admin), each(false, true), each(false, true))
  var tx = saved_state.fake_tx("ida", Moment.epoch(), role.rank()), before = State {}
  hal = members.add_account(edit tx, "hal@example.com", members.no_password(), database)
  if is_disabled {
    members.disable(edit tx, hal.id, members.allowed_by_app(), database)
  }

  before.rounds.insert("open", round_by(hal.id, :open))

  var after = copy before, round = round_by(hal.id, each(Stage.open, :closed))
  round.since += 1h
  if is_retitled { round.title = "Town" }
  after.rounds.put("open", round)
  if round.stage is :closed { round_names.keep(edit after, "open", round) }
  saved_state.run_rules(before, after, edit tx)
  expect (tx.broken_rule is none)
    == (role == :admin and is_disabled and round.stage == :closed and not is_retitled)
}

test "someone who is no longer a host can delete a draft and run an open round, and no more" {
  stage = each(Stage.draft, :open)
  renamed = Round { ..round_by("hal", stage), title: "Town" }
  expect is_allowed("hal", :contestant, db => db.rounds.put(stage.name, renamed))
    == (stage == :open)
  expect not is_allowed("hal", :contestant, db => move_to(edit db, "draft", :open))
  expect is_allowed("hal", :contestant, db => move_to(edit db, "open", :closed))
  expect is_allowed("hal", :contestant, db => db.rounds.remove("draft"))
}

test "only its host or an admin deletes a round" {
  expect is_allowed("hal", :host, db => db.rounds.remove("draft"))
  expect is_allowed("ida", :admin, db => db.rounds.remove("draft"))
  expect not is_allowed("ida", :host, db => db.rounds.remove("draft"))
}

test "a round starts as a draft, and moves forward one stage at a time" {
  (from, to) = (each(Stage.all), each(Stage.all))
  is_next = (from, to) is (:draft, :open) | (:open, :closed)
  expect is_allowed("hal", :host, db => move_to(edit db, from.name, to)) == (from == to or is_next)
  expect is_allowed("hal", :host, db => move_to(edit db, "new", to)) == (to == :draft)
}

test "opening a round fixes its landmarks, and closing it fixes their bearings" {
  stage = each(Stage.all)
  var renamed = round_by("hal", stage), corrected = round_by("hal", stage)
  renamed.landmarks[1].name = "Lake"
  corrected.landmarks[1].bearing = Private<Bearing>("hal", 91)
  expect is_allowed("hal", :host, db => db.rounds.put(stage.name, renamed)) == (stage == :draft)
  expect is_allowed("hal", :host, db => db.rounds.put(stage.name, corrected)) == (stage != :closed)
}

test "only you change your answers, and only while the round is open" {
  (round_id, user_id) = (each("draft", "open", "closed", "missing"), each("ann", "bo", "hal"))
  expect is_allowed(user_id, :admin, db => put_guess(edit db, round_id, "ann", each(0, 1), 20))
    == (round_id == "open" and user_id == "ann")
}

test "only you take back your answers, and only while the round is open" {
  (round_id, user_id) = (each("open", "closed"), each("ann", "hal"))
  expect is_allowed(user_id, :admin, db => db.guesses.remove((round_id, "ann", 0)))
    == (round_id == "open" and user_id == "ann")
}

fn strike_out(edit db: State, round_id: Str, person_id: Str) {
  _ = db.rounds.update(round_id, round => { round.struck_out.add(person_id) })
}

test "only its host strikes someone out of a round, and not once it's closed" {
  (round_id, user_id) = (each("open", "closed"), each("hal", "ann", "ida"))
  expect is_allowed(user_id, :admin, db => strike_out(edit db, round_id, "ann"))
    == (round_id == "open" and user_id == "hal")
}

test "someone who is struck out can't give, change or take back an answer" {
  var before = sample_state()
  struck_id = each("ann", "bo")
  strike_out(edit before, "open", struck_id)
  var after = copy before, tx = saved_state.fake_tx("ann", Moment.epoch())
  match each(some(0), some(1), none) {
    some(position) => put_guess(edit after, "open", "ann", position, 20)
    none => after.guesses.remove(("open", "ann", 0))
  }

  saved_state.run_rules(before, after, edit tx)
  expect (tx.broken_rule is none) == (struck_id == "bo")
}

test "a host doesn't answer in their own round" {
  expect not is_allowed("hal", :host, db => put_guess(edit db, "open", "hal", 0, 90))
}

test "an answer is for one of its round's landmarks" {
  expect is_allowed("ann", :contestant, db => put_guess(edit db, "open", "ann", 2, 20))
  expect not is_allowed(
    "ann",
    :contestant,
    db => put_guess(edit db, "open", "ann", each(-1, 3), 20),
  )
}

test "an answer belongs to the person who gave it" {
  owner = each("ann", "hal")
  guess = Private<Bearing>(owner, 20)
  expect is_allowed("ann", :contestant, db => db.guesses.put(("open", "ann", 1), guess))
    == (owner == "ann")
}

test "closing a round keeps its host's and contestants' names" {
  expect not is_allowed("hal", :host, db => {
    move_to(edit db, "open", :closed)
    db.kept_names.remove(("open", each("hal", "ann")))
  })
}

test "a kept name is what that person was called at the close, and nobody changes it" {
  user_id = each("hal", "ann")
  expect not is_allowed(user_id, :admin, db => db.kept_names.put(("closed", "ann"), "New name"))
  expect not is_allowed(user_id, :admin, db => db.kept_names.remove(("closed", "ann")))
  expect not is_allowed(user_id, :admin, db => db.kept_names.put(("open", "ann"), "New name"))
  expect not is_allowed("hal", :host, db => {
    move_to(edit db, "open", :closed)
    db.kept_names.put(("open", "ann"), "Bo")
  })
}

test "a deleted round leaves no answers or names behind" {
  (removes_answers, removes_names) = (each(false, true), each(false, true))
  is_tidy = is_allowed("hal", :host, db => {
    db.rounds.remove("closed")
    if removes_answers { db.guesses.remove(("closed", "ann", 0)) }
    if removes_names { _ = db.kept_names.remove_range(:under("closed")) }
  })

  expect is_tidy == (removes_answers and removes_names)
}

// ## Series

fn group_of(series_id: Str, group: Int, stage: Stage) -> Round {
  Round { ..round_by("hal", stage), rerun: Rerun { series_id, group } }
}

// Hal has run his closed round again, as "second".
fn sample_series(stage: Stage) -> State {
  var db = sample_state()
  series.remember(edit db, "closed", round_by("hal", :closed))
  db.rounds.insert("second", group_of("closed", 2, stage))
  db
}

test "a later group keeps its series, number and bearings, even with no other group left" {
  stage = each(Stage.draft, :open)
  var before = sample_series(stage), changed = group_of("closed", 2, stage)
  before.rounds.remove("closed")
  changed.title = "Town"
  expect is_allowed_on(before, "hal", :host, db => db.rounds.put("second", changed))
  match each(0..3) {
    0 => changed.landmarks[1].bearing = Private<Bearing>("hal", 91)
    1 => changed.landmarks[1].name = "Lake"
    else => changed.rerun = none
  }

  expect not is_allowed_on(before, "hal", :host, db => db.rounds.put("second", changed))
}

test "a new group has its series' host and bearings, and the next number" {
  var before = sample_series(:draft)
  before.rounds.remove("second")
  (host_id, bearing, group) = (each("hal", "ida"), each(90, 91), each(1..=3))
  var made = Round { ..group_of("closed", group, :draft), host_id }
  made.landmarks[1].bearing = Private<Bearing>("hal", bearing)
  expect is_allowed_on(before, host_id, :host, db => db.rounds.put("new", made))
    == (host_id == "hal" and bearing == 90 and group == 2)
}

test "a series has at most one draft or open group" {
  (before, made) = (sample_series(each(Stage.draft, :open)), group_of("closed", each(2, 3), :draft))
  expect not is_allowed_on(before, "hal", :host, db => db.rounds.put("new", made))
  expect not is_allowed("hal", :host, db => db.rounds.put("new", group_of("open", 2, :draft)))
}

test "a series isn't forgotten while it has a group" {
  expect not is_allowed_on(sample_series(:draft), "hal", :host, db => {
    db.rounds.remove("second")
    if each(false, true) { db.closed_counts.remove("closed") }
    db.past_contestants.remove(("closed", "ann"))
  })
}

test "a series remembers its closed groups' contestants, and nobody else" {
  var before = sample_series(:open)
  put_guess(edit before, "second", "bo", 0, 10)
  (remembered_id, closed) = (each("bo", "cy"), group_of("closed", 2, :closed))
  is_accepted = is_allowed_on(before, "hal", :host, db => {
    db.rounds.put("second", closed)
    round_names.keep(edit db, "second", closed)
    db.closed_counts.put("closed", 2)
    db.past_contestants.put(("closed", remembered_id), "second")
  })

  expect is_accepted == (remembered_id == "bo")
  expect not is_allowed_on(before, "hal", :host, db => {
    db.past_contestants.put(("closed", "bo"), each("closed", "second"))
  })

  expect not is_allowed_on(before, "hal", :host, db => {
    db.rounds.put("second", closed)
    round_names.keep(edit db, "second", closed)
    db.closed_counts.put("closed", 2)
  })
}

test "neither an admin nor an earlier contestant changes an answer in a later group" {
  (user_id, role) = (each("ann", "bo"), each(Role.all))
  var before = sample_series(:open)
  put_guess(edit before, "second", user_id, 0, 10)
  is_accepted = is_allowed_on(before, user_id, role, db => match each(some(0), some(1), none) {
    some(position) => put_guess(edit db, "second", user_id, position, 20)
    none => db.guesses.remove(("second", user_id, 0))
  })

  expect is_accepted == (user_id == "bo" and role != :admin)
}
