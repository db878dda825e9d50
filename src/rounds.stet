// What anyone who is signed in can read about the rounds.
import server/backend { User }
import ./access
import ./account
import ./state { Round, State }

pub type Stage = state.Stage

pub data Heading {
  key id: Text,
  title: Text,
  instructions: Text,
  host_name: Text,
  is_mine: Bool,
  stage: Stage,
  since: Moment,
  landmark_count: Int,
}

fn heading(db: State, user: User, id: Str, round: Round) -> Heading {
  Heading {
    id,
    title: round.title,
    instructions: round.instructions,
    host_name: account.name_of(db, round.host_id),
    is_mine: access.is_host_of(user, round),
    stage: round.stage,
    since: round.since,
    landmark_count: round.landmarks.size,
  }
}

// The round that changed its stage most recently comes first.
export query list(user: User, db: State) -> List<Heading> {
  headings = access.rounds(db, user).map(((id, round)) => heading(db, user, id, round))
  headings.sorted_by(it => it.since).reversed()
}
