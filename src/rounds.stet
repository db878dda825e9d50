// What people can read about the rounds that they may see.
import text_search
import server/backend { User }
import ../share/angles { Bearing }
import ../share/scoring { Score }
import ./access
import ./results { Results }
import ./round_names
import ./state { Round, State }

pub type Stage = state.Stage
pub type KeptOut = access.KeptOut

pub data Heading {
  key id: Text,
  title: Text,
  group: Int,
  instructions: Text,
  host_name: Text,
  is_mine: Bool,
  stage: Stage,
  since: Moment,
  landmarks: List<Text>,
}

pub fn Heading.new(db: State, user: User, id: Str, round: Round) -> Heading {
  // The claims about opening and deleting go by this, and the page goes by `is_mine`.
  claim result.id == id and result.is_mine == (round.host_id == user.id)
  claim result.stage == round.stage and result.landmarks == round.landmark_names()
  claim if identical(db.rounds.row(id), some(round)) {
    result.host_name == db.name_in(id, round.host_id)
  }

  Heading {
    id,
    title: round.title,
    group: round.group(),
    instructions: round.instructions,
    host_name: round_names.of(db, id, round, round.host_id),
    is_mine: access.is_host_of(user, round),
    stage: round.stage,
    since: round.since,
    landmarks: round.landmark_names(),
  }
}

// There's only a `my_score` once the round is closed, and not if the user is struck out.
pub data ListedRound {
  heading: Heading,
  may_edit: Bool,
  player_count: Int,
  my_answer_count: Int,
  is_struck_out: Bool,
  kept_out: KeptOut?,
  my_score: Score?,
}

spec fn ListedRound.has_right_score(self, db: State, user: User) -> Bool {
  opaque

  id = @heading.id
  if db.rounds.row(id)?.stage != :closed or db.is_struck_out(id, user.id) {
    return @my_score is none
  }

  scoring.is_score_for(@my_score, db.saved_answers(id, user.id), db.saved_bearings(id))
}

pub fn ListedRound.new(db: State, user: User, id: Str) -> ListedRound {
  claim succeeds == (access.round(db, user, id) returns _)
  claim if succeeds { result.heading.id == id and result.has_right_score(db, user) }

  round = access.round(db, user, id)
  progress = access.progress(db, user, id)
  is_struck_out = access.is_struck_out(user, round)
  ListedRound {
    heading: Heading(db, user, id, round),
    may_edit: access.may_edit(user, round),
    player_count: progress.size,
    my_answer_count: progress.get(user.id) else 0,
    is_struck_out,
    kept_out: access.kept_out(db, user, round),
    my_score: if round.stage is :closed and not is_struck_out {
      results.own_score(db, user, id)
    } else {
      none
    },
  }
}

// The round that changed its stage most recently comes first.
export query list(user: User, db: State) -> List<ListedRound> {
  claim succeeds and every it in result { it.has_right_score(db, user) }
  claim succeeds and every id: Text {
    result.any(it => it.heading.id == id) == access.is_shown_to(db, user, id)
  }

  ids = access.round_ids(db, user)
  listed = ids.map(id => ListedRound(db, user, id))
  prove every id: Text { listed.any(it => it.heading.id == id) == ids.has(id) }
  latest_first(listed)
}

fn latest_first(listed: [ListedRound]) -> List<ListedRound> {
  claim is_permutation(result, listed)

  listed.sorted_by(it => it.heading.since).reversed()
}

// Someone who has answered at least one landmark, and isn't struck out.
pub data Player { key id: Text, name: Text, answered: Int, has_finished: Bool }

// In alphabetical order.
pub fn players(db: State, user: User, id: Str) -> List<Player> {
  claim succeeds == (access.round(db, user, id) returns _)
  claim if succeeds {
    every person_id: Text {
      result.any(it => it.id == person_id) == db.is_contestant(id, person_id)
    }
  }

  claim if succeeds { result.all_distinct(it => it.id) }
  claim if succeeds {
    every player in result { player.name == db.name_in(id, player.id) }
  }

  claim if succeeds and db.is_valid() {
    every player in result { player.has_finished == db.has_finished(id, player.id) }
  }

  round = access.round(db, user, id)
  landmark_count = round.landmarks.size
  counts = access.progress(db, user, id).map((person_id, answered) => (copy person_id, answered))
  prove every person_id: Text {
    counts.any(it => it.0 == person_id) == db.is_contestant(id, person_id)
  }

  prove counts.all_distinct(it => it.0)
  prove if db.is_valid() {
    every it in counts { (it.1 == landmark_count) == db.has_finished(id, it.0) }
  }

  everyone = counts.map(((person_id, answered)) => Player {
    id: person_id,
    name: round_names.of(db, id, round, person_id),
    answered,
    has_finished: answered == landmark_count,
  })

  prove every person_id: Text {
    everyone.any(it => it.id == person_id) == db.is_contestant(id, person_id)
  }

  prove everyone.all_distinct(it => it.id)
  by_name(everyone)
}

fn by_name(players: [Player]) -> List<Player> {
  claim is_permutation(result, players)

  players.sorted_by(it => text_search.fold(it.name))
}

pub data StruckOut { key id: Text, name: Text }

// All that a round's screen shows. It only has `results` once it's closed. `is_struck_out` and
// `kept_out` are about the user, and `struck_out` is only for the host of an open round.
pub data RoundView {
  heading: Heading,
  may_edit: Bool,
  may_delete: Bool,
  may_run_again: Bool,
  may_copy: Bool,
  players: List<Player>,
  struck_out: List<StruckOut>,
  is_struck_out: Bool,
  kept_out: KeptOut?,
  my_guesses: List<Bearing?>,
  results: Results?,
}

export query get(user: User, db: State, id: Text) -> RoundView {
  claim succeeds == access.is_shown_to(db, user, id)
  claim if succeeds {
    result.is_struck_out == db.is_struck_out(id, user.id)
      and (result.kept_out is not none)
        == (db.rounds.row(id)?.stage == :open
          and db.rounds.row(id)?.host_id != user.id
          and access.is_kept_out(db, user, id))
      and result.my_guesses == db.saved_answers(id, user.id)
      and db.rounds.row(id)?.landmark_names() == result.heading.landmarks
      and (result.results is not none) == (db.rounds.row(id)?.stage == :closed)
      and if result.results is some(shown) { shown.are_right(db, user, id) }
      and players(db, user, id) returns everyone
      and identical(result.players, everyone)
  }

  round = access.round(db, user, id)
  RoundView {
    heading: Heading(db, user, id, round),
    may_edit: access.may_edit(user, round),
    may_delete: access.may_delete(user, round),
    may_run_again: access.may_run_again(user, round),
    may_copy: access.may_copy(user, round),
    players: players(db, user, id),
    struck_out: access.struck_out(user, round).map(person_id => StruckOut {
      id: person_id,
      name: round_names.of(db, id, round, person_id),
    }),
    is_struck_out: access.is_struck_out(user, round),
    kept_out: access.kept_out(db, user, round),
    my_guesses: access.guesses(db, user, id, user.id),
    results: if round.stage is :closed { results.of(db, user, id) } else { none },
  }
}
