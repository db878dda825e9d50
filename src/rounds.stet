// What anyone who is signed in can read about the rounds.
import server/backend { User }
import ./access
import ./account
import ./state { Round, State }

pub type Stage = state.Stage

pub data Heading {
  key id: Text,
  title: Text,
  instructions: Text,
  host_name: Text,
  is_mine: Bool,
  stage: Stage,
  since: Moment,
  landmarks: List<Text>,
}

pub fn Heading.new(db: State, user: User, id: Str, round: Round) -> Heading {
  Heading {
    id,
    title: round.title,
    instructions: round.instructions,
    host_name: account.name_of(db, round.host_id),
    is_mine: access.is_host_of(user, round),
    stage: round.stage,
    since: round.since,
    landmarks: round.landmark_names(),
  }
}

// The round that changed its stage most recently comes first.
export query list(user: User, db: State) -> List<Heading> {
  headings = access.rounds(db, user).map(((id, round)) => Heading(db, user, id, round))
  headings.sorted_by(it => it.since).reversed()
}

// All that a round's screen shows.
pub data RoundView { heading: Heading, may_delete: Bool }

export query get(user: User, db: State, id: Text) -> RoundView {
  round = access.round(db, user, id)
  RoundView { heading: Heading(db, user, id, round), may_delete: access.may_delete(user, round) }
}
