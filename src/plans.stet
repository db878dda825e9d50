// What a host writes down for a round: its title, its landmarks and their true bearings.
import calls { Edit }
import text_search
import unicode
import server/backend { Tx, User }
import server/private_rows { Private }
import ../share/angles { Bearing }
import ../share/round_size { fewest_landmarks, most_landmarks }
import ./access
import ./state { Landmark, Round, State }

pub type Title = state.Title
pub type Instructions = state.Instructions
pub type LandmarkName = state.LandmarkName

pub data PlannedLandmark { key form_key: Int, name: LandmarkName, bearing: Bearing }
pub data Plan { title: Title, instructions: Instructions, landmarks: List<PlannedLandmark> }

export query get(user: User, db: State, id: Text) -> Plan { saved_plan(db, user, id) }

// Saves a draft, and returns its id.
export mutation create(user: User, edit db: State, edit tx: Tx, plan: Plan) -> Text {
  access.permit_hosting(tx)
  round = Round {
    host_id: tx.user_id,
    title: plan.title,
    instructions: plan.instructions,
    landmarks: landmarks_to_save(user, plan),
    stage: :draft,
    since: tx.now,
  }

  id = tx.new_id()
  db.rounds.insert(id, round)
  id
}

export mutation update(user: User, edit db: State, id: Text, change: Edit<Plan>) -> Plan {
  round = access.own_round(db, user, id)
  if round.stage is :closed {
    fail calls.invalid("This round is closed, so it can't be edited.")
  }

  plan = change.over(saved_plan(db, user, id))
  landmarks = landmarks_to_save(user, plan)
  edited = Round { ..round, title: plan.title, instructions: plan.instructions, landmarks }
  if round.stage is :open and edited.landmark_names() != round.landmark_names() {
    fail calls.invalid("This round is open, so landmarks can't be added, removed or renamed.")
  }

  db.rounds.put(id, edited)
  saved_plan(db, user, id)
}

fn saved_plan(db: State, user: User, id: Str) -> Plan {
  round = access.own_round(db, user, id)
  bearings = access.true_bearings(db, user, id)
  var landmarks = List<PlannedLandmark>()
  for position, landmark in round.landmarks {
    Landmark { form_key, name, .. } = landmark
    landmarks.push(PlannedLandmark { form_key, name, bearing: bearings[position] })
  }

  Plan { title: round.title, instructions: round.instructions, landmarks }
}

// A host is likely to list landmarks going around the room, so their order would be a hint. They're
// saved in alphabetical order instead.
fn landmarks_to_save(host: User, plan: Plan) -> List<Landmark> {
  claim if succeeds { fewest_landmarks <= result.size <= most_landmarks }

  if not (fewest_landmarks <= plan.landmarks.size <= most_landmarks) {
    fail calls.invalid("A round needs {fewest_landmarks} to {most_landmarks} landmarks.")
  }

  check_all_differ(plan.landmarks)
  in_order = plan.landmarks.sorted_by(it => (text_search.fold(it.name.trim()), copy it.name))
  in_order.map(it => Landmark {
    form_key: it.form_key,
    name: it.name,
    bearing: Private(host.id, it.bearing),
  })
}

fn check_all_differ(landmarks: [PlannedLandmark]) {
  var names = Set<Text>()
  for landmark in landmarks {
    name = unicode.name_key(landmark.name)
    if names.has(name) { fail calls.invalid("“{landmark.name}” is listed twice.") }
    names.add(name)
  }
}
