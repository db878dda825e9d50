// These tests break each rule in `State.rules` on purpose. The mutations never do, so nothing else
// would notice if a rule were weakened or removed.

fn round_by(host_id: Str, stage: Stage) -> Round {
  names: [LandmarkName] = ["Bridge", "Library", "Tower"]
  landmarks =
    names.map(name => Landmark { form_key: 0, name, bearing: Private<Bearing>(host_id, 90) })
  Round { host_id, title: "Campus", instructions: "", landmarks, stage, since: Moment.epoch() }
}

// Hal hosts one round at each stage, whose id is that stage's name.
fn sample_state() -> State {
  var db = State {}
  for stage in Stage.all { db.rounds.insert(stage.name, round_by("hal", stage)) }
  db
}

// Returns whether the rules let `user_id` make this edit.
fn is_allowed(user_id: Str, role: Role, make_edit: fn(edit State)) -> Bool {
  before = sample_state()
  var after = copy before, tx = saved_state.fake_tx(user_id, Moment.epoch(), role.rank())
  make_edit(edit after)
  saved_state.run_rules(before, after, edit tx)
  tx.broken_rule is none
}

test "only an admin can set someone else's name" {
  expect is_allowed("ann", :contestant, db => db.names.put("ann", "Ann"))
  expect not is_allowed("bo", each(Role.contestant, :host), db => db.names.put("ann", "Ann"))
  expect is_allowed("bo", :admin, db => db.names.put("ann", "Ann"))
}

test "only a host makes a round, and only in their own name" {
  expect is_allowed("ida", :host, db => db.rounds.put("new", round_by("ida", :draft)))
  expect not is_allowed("ann", :contestant, db => db.rounds.put("new", round_by("ann", :draft)))
  expect not is_allowed("ida", :host, db => db.rounds.put("new", round_by("hal", :draft)))
}

test "only its own host changes a round, and they can't hand it over" {
  renamed = Round { ..round_by("hal", :draft), title: "Town" }
  expect is_allowed("hal", :host, db => db.rounds.put("draft", renamed))
  expect not is_allowed("ida", each(Role.host, :admin), db => db.rounds.put("draft", renamed))
  expect not is_allowed(
    each("hal", "ida"),
    :host,
    db => db.rounds.put("draft", round_by("ida", :draft)),
  )
}

test "only its host or an admin deletes a round" {
  expect is_allowed("hal", :host, db => db.rounds.remove("draft"))
  expect is_allowed("ida", :admin, db => db.rounds.remove("draft"))
  expect not is_allowed("ida", :host, db => db.rounds.remove("draft"))
}

test "a round starts as a draft, and moves forward one stage at a time" {
  (from, to) = (each(Stage.all), each(Stage.all))
  is_next = (from, to) is (:draft, :open) | (:open, :closed)
  expect is_allowed("hal", :host, db => db.rounds.put(from.name, round_by("hal", to)))
    == (from == to or is_next)
  expect is_allowed("hal", :host, db => db.rounds.put("new", round_by("hal", to))) == (to == :draft)
}

test "opening a round fixes its landmarks, and closing it fixes their bearings" {
  stage = each(Stage.all)
  var renamed = round_by("hal", stage), corrected = round_by("hal", stage)
  renamed.landmarks[1].name = "Lake"
  corrected.landmarks[1].bearing = Private<Bearing>("hal", 91)
  expect is_allowed("hal", :host, db => db.rounds.put(stage.name, renamed)) == (stage == :draft)
  expect is_allowed("hal", :host, db => db.rounds.put(stage.name, corrected)) == (stage != :closed)
}
