// What a host writes down for a round: its title, its landmarks and their true bearings.
part proofs/landmark_order

import calls { Edit }
import text_search
import unicode
import server/backend { Tx, User }
import server/private_rows { Private }
import ../share/angles { Bearing }
import ../share/round_size { fewest_landmarks, most_landmarks }
import ./access
import ./roles { Role }
import ./state { Landmark, Round, Stage, State }
import ./valid_series

pub type Title = state.Title
pub type Instructions = state.Instructions
pub type LandmarkName = state.LandmarkName

pub data PlannedLandmark { key form_key: Int, name: LandmarkName, bearing: Bearing }
pub data Plan { title: Title, instructions: Instructions, landmarks: List<PlannedLandmark> }

// Whether that round has just this plan's landmarks, each with its own bearing.
spec fn Plan.is_saved_as(self, db: State, id: Str) -> Bool {
  round = db.rounds.row(id) else return false
  round.title == @title
    and round.instructions == @instructions
    and is_permutation(
      round.landmarks.map(it => (it.name, it.saved_bearing())),
      @landmarks.map(it => (it.name, it.bearing)),
    )
}

// Whether a round may have this plan's landmarks.
spec fn Plan.is_valid(self) -> Bool {
  3 <= @landmarks.size <= 20 and @landmarks.all_distinct(it => unicode.name_key(it.name))
}

export query get(user: User, db: State, id: Text) -> Plan {
  claim succeeds == (db.rounds.row(id)?.host_id == user.id)
  claim if succeeds { result.is_saved_as(db, id) }

  // The host's desk puts each bearing beside the round's landmark at the same position.
  claim if succeeds {
    result.landmarks.map(it => it.bearing) == db.saved_bearings(id)
  }

  saved_plan(db, user, id)
}

// A round that's being copied. The form starts with `plan`, which `create` saves like any other.
// `stage_in_play` is there while its bearings are being played for, in this round or another group.
pub data Original { plan: Plan, stage_in_play: Stage? }

export query copy_of(user: User, db: State, id: Text) -> Original {
  claim succeeds
    == (user.role >= Role.host.rank()
      and access.is_shown_to(db, user, id)
      and (db.rounds.row(id)?.host_id == user.id or db.rounds.row(id)?.stage == :closed))

  claim if succeeds { result.plan.is_saved_as(db, id) }

  round = access.round_to_copy(db, user, id)

  // The original's keys would show the order in which its host listed the landmarks.
  positions = List.filled_by(round.landmarks.size, position => position)
  plan = plan_of(round, access.true_bearings(db, user, id), positions)
  Original { plan, stage_in_play: access.stage_in_play(db, user, round.series_id(id)) }
}

// Saves a draft, and returns its id.
export mutation create(user: User, edit db: State, edit tx: Tx, plan: Plan) -> Text {
  claim succeeds == ((old tx).role >= Role.host.rank() and plan.is_valid())
  claim if succeeds {
    plan.is_saved_as(db, result) and db.rounds.differs_only_at(old db.rounds, result)
  }

  claim if succeeds { valid_series.is_kept(old db, db) }

  access.permit_hosting(tx)
  round = Round {
    host_id: tx.user_id,
    title: plan.title,
    instructions: plan.instructions,
    landmarks: landmarks_to_save(user, plan),
    stage: :draft,
    since: tx.now,
    rerun: none,
  }

  id = tx.new_id()
  if db.closed_counts.has(id) { panic("a deleted round's id is never used again") }
  db.rounds.insert(id, round)
  id
}

export mutation update(user: User, edit db: State, id: Text, change: Edit<Plan>) -> Plan {
  // A draft takes just the valid edits from its host's up-to-date form, while they're still a host.
  // For a later group, those are the ones that leave its landmarks alone.
  claim if (old db).rounds.row(id) is some(saved) and saved.stage == :draft {
    succeeds
      == (saved.host_id == user.id
        and user.role >= Role.host.rank()
        and change.over(saved_plan(old db, user, id)) returns typed
        and if saved.rerun is none {
          typed.is_valid()
        } else {
          typed.landmarks == saved_plan(old db, user, id).landmarks
        })
  }

  claim if succeeds {
    change.over(saved_plan(old db, user, id)) returns typed and typed.is_saved_as(db, id)
  }

  claim if succeeds {
    db.rounds.differs_only_at(old db.rounds, id) and identical(db.guesses, old db.guesses)
  }

  claim if succeeds { valid_series.is_kept(old db, db) }

  round = access.round_to_change(db, user, id)
  if round.stage is :closed {
    fail calls.invalid("This round is closed, so it can't be edited.")
  }

  was = saved_plan(db, user, id)
  plan = change.over(was)
  if round.rerun is not none and plan.landmarks != was.landmarks {
    fail calls.invalid("Every group has the same landmarks and bearings, so they can't be changed.")
  }

  landmarks = if round.rerun is none { landmarks_to_save(user, plan) } else { copy round.landmarks }
  edited = Round { ..round, title: plan.title, instructions: plan.instructions, landmarks }
  if round.stage is :open and edited.landmark_names() != round.landmark_names() {
    fail calls.invalid("This round is open, so landmarks can't be added, removed or renamed.")
  }

  db.rounds.put(id, edited)
  saved_plan(db, user, id)
}

fn saved_plan(db: State, user: User, id: Str) -> Plan {
  round = access.own_round(db, user, id)
  bearings = access.true_bearings(db, user, id)
  form_keys = round.form_keys(user) else panic("it's their own round")
  plan_of(round, bearings, form_keys)
}

fn plan_of(round: Round, bearings: [Bearing], form_keys: [Int]) -> Plan {
  landmarks = List.filled_by(round.landmarks.size, position => PlannedLandmark {
    form_key: form_keys[position],
    name: round.landmarks[position].name,
    bearing: bearings[position],
  })

  Plan { title: round.title, instructions: round.instructions, landmarks }
}

// A host is likely to list landmarks going around the room, so their order would be a hint. They're
// saved in alphabetical order instead.
fn landmarks_to_save(host: User, plan: Plan) -> List<Landmark> {
  claim succeeds == plan.is_valid()
  claim if succeeds { fewest_landmarks <= result.size <= most_landmarks }
  claim if succeeds {
    is_permutation(
      result.map(it => (it.name, it.saved_bearing())),
      plan.landmarks.map(it => (it.name, it.bearing)),
    )
  }

  claim if succeeds {
    is_permutation(result.map(it => it.name), plan.landmarks.map(it => it.name))
  }

  claim if succeeds { is_alphabetical(result.map(it => it.name)) }

  if not (fewest_landmarks <= plan.landmarks.size <= most_landmarks) {
    fail calls.invalid("A round needs {fewest_landmarks} to {most_landmarks} landmarks.")
  }

  check_all_differ(plan.landmarks)
  in_order = plan.landmarks.sorted_by(it => sort_key(it.name))
  saved = in_order.map(it => Landmark(it.form_key, it.name, Private(host.id, it.bearing)))
  proof permutation_map(in_order, plan.landmarks, it => (it.name, it.bearing))
  proof permutation_map(in_order, plan.landmarks, it => it.name)
  prove saved.map(it => (it.name, it.saved_bearing())) == in_order.map(it => (it.name, it.bearing))
  prove saved.map(it => it.name) == in_order.map(it => it.name)
  saved
}

fn sort_key(name: Str) -> (Text, Text) { (text_search.fold(name.trim()), name) }

spec fn is_alphabetical(names: [LandmarkName]) -> Bool {
  names.sorted((a, b) => sort_key(a) < sort_key(b))
}

fn check_all_differ(landmarks: [PlannedLandmark]) {
  claim succeeds == landmarks.all_distinct(it => unicode.name_key(it.name))

  var names = Set<Text>()
  for at, landmark in landmarks {
    invariant landmarks[..at].all_distinct(it => unicode.name_key(it.name))
    invariant every key: Text {
      names.has(key) == any i in 0..at { unicode.name_key(landmarks[i].name) == key }
    }

    name = unicode.name_key(landmark.name)
    if names.has(name) { fail calls.invalid("“{landmark.name}” is listed twice.") }
    names.add(name)
  }
}
