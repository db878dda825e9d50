// What anyone who is signed in can read about the rounds.
import text_search
import server/backend { User }
import ../share/angles { Bearing }
import ../share/scoring { Score }
import ./access
import ./account
import ./results { Results }
import ./state { Round, State }

pub type Stage = state.Stage

pub data Heading {
  key id: Text,
  title: Text,
  instructions: Text,
  host_name: Text,
  is_mine: Bool,
  stage: Stage,
  since: Moment,
  landmarks: List<Text>,
}

pub fn Heading.new(db: State, user: User, id: Str, round: Round) -> Heading {
  Heading {
    id,
    title: round.title,
    instructions: round.instructions,
    host_name: account.name_of(db, round.host_id),
    is_mine: access.is_host_of(user, round),
    stage: round.stage,
    since: round.since,
    landmarks: round.landmark_names(),
  }
}

// There's only a `my_score` once the round is closed.
pub data ListedRound { heading: Heading, player_count: Int, my_answer_count: Int, my_score: Score? }

// The round that changed its stage most recently comes first.
export query list(user: User, db: State) -> List<ListedRound> {
  listed = access.rounds(db, user).map(((id, round)) => {
    progress = access.progress(db, user, id)
    ListedRound {
      heading: Heading(db, user, id, round),
      player_count: progress.size,
      my_answer_count: progress.get(user.id) else 0,
      my_score: if round.stage is :closed { results.own_score(db, user, id) } else { none },
    }
  })

  listed.sorted_by(it => it.heading.since).reversed()
}

// Someone who has answered at least one landmark.
pub data Player { key id: Text, name: Text, answered: Int, has_finished: Bool }

// In alphabetical order.
pub fn players(db: State, user: User, id: Str) -> List<Player> {
  landmark_count = access.round(db, user, id).landmarks.size
  everyone = access.progress(db, user, id).map((person_id, answered) => Player {
    id: person_id,
    name: account.name_of(db, person_id),
    answered,
    has_finished: answered == landmark_count,
  })

  everyone.sorted_by(player => text_search.fold(player.name))
}

// All that a round's screen shows. It only has `results` once it's closed.
pub data RoundView {
  heading: Heading,
  may_delete: Bool,
  players: List<Player>,
  my_guesses: List<Bearing?>,
  results: Results?,
}

export query get(user: User, db: State, id: Text) -> RoundView {
  round = access.round(db, user, id)
  RoundView {
    heading: Heading(db, user, id, round),
    may_delete: access.may_delete(user, round),
    players: players(db, user, id),
    my_guesses: access.guesses(db, user, id, user.id),
    results: if round.stage is :closed { results.of(db, user, id) } else { none },
  }
}
