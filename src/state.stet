// What the server saves, and the rules that it follows. Rows are held in memory, and each change is
// synced to a log on disk before the reply is sent.
part state_invariants
part state_rules

import server/backend { User }
import server/members
import server/private_rows { Private }
import server/saved_state { Checks, Tx }
import server/store
import ../share/angles { Bearing }
import ../share/round_size { fewest_landmarks, most_landmarks }
import ./roles { Role }
import ./valid_series

// A form shows the message that follows each `where`.
pub type UserName = Text
  where not it.is_blank() and it.char_count() <= 100, "Enter a name of up to 100 characters."

pub type Title = Text
  where not it.is_blank() and it.char_count() <= 80, "Enter a title of up to 80 characters."

pub type Instructions = Text
  where it.char_count() <= 1_000, "Keep the instructions to 1,000 characters."

pub type LandmarkName = Text
  where not it.is_blank() and it.char_count() <= 60, "Name the landmark, in up to 60 characters."

pub type Stage = draft | open | closed

// The true bearing is private to the round's host. So is `form_key`, which tells the rows of their
// form apart, since it shows the order that they listed them in. Everything else knows a landmark
// by its position in the round.
pub type Landmark { form_key: Int, pub name: LandmarkName, pub bearing: Private<Bearing> }
pub Landmark is store.Row

pub fn Landmark.new(form_key: Int, name: LandmarkName, bearing: Private<Bearing>) -> Landmark {
  Landmark { form_key, name, bearing }
}

// A later group's place in its series. A series has the id of its original round.
pub data Rerun { series_id: Text, group: Int }

// `since` is when the round reached its stage, and `struck_out` has people's ids. An original has
// no `rerun`, even once it has been run again.
pub data Round {
  host_id: Text,
  title: Title,
  instructions: Instructions,
  landmarks: List<Landmark>,
  stage: Stage,
  since: Moment,
  struck_out: Set<Text> = Set(),
  rerun: Rerun? = none,
} where fewest_landmarks <= landmarks.size <= most_landmarks

// `id` is the round's own.
pub fn Round.series_id(self, id: Str) -> Text { @rerun?.series_id else Text(id) }

pub fn Round.group(self) -> Int { @rerun?.group else 1 }

pub data RoundIndexes { series: store.Index<Text> }

pub RoundIndexes is store.Indexes<Text, Round> {
  fn add_keys(edit self, id: Text, round: Round) { @series.add(round.series_id(id)) }
}

pub fn Round.landmark_names(self) -> List<Text> {
  // A rule and the code both call this, so only this claim would notice a mistake in it.
  claim result.size == @landmarks.size and every i, name in result { name == @landmarks[i].name }

  @landmarks.map(it => Text(it.name))
}

// This is the only way that another module can read a `form_key`.
pub fn Round.form_keys(self, user: User) -> List<Int>? {
  claim (result is not none) == (@host_id == user.id)

  if @host_id == user.id { @landmarks.map(it => it.form_key) } else { none }
}

pub type State {
  // By user id. Show these to others, and not email addresses.
  pub names: store.Table<Text, UserName> = store.Table(),
  pub rounds: store.Table<Text, Round, store.InMemory, RoundIndexes> = store.Table(),  // by id

  // By round, person and the landmark's position. Each is private to that person, but its key
  // isn't, so others can be told how far they've got.
  pub guesses: store.Table<(Text, Text, Int), Private<Bearing>> = store.Table(),

  // By round and person. What a closed round's host and contestants were called at the close.
  pub kept_names: store.Table<(Text, Text), Text> = store.Table(),

  // By series, once it has been run again. How many of its groups have ever closed.
  pub closed_counts: store.Table<Text, Int> = store.Table(),

  // By series and person. The id of the closed group that they were a contestant in, which may have
  // been deleted since.
  pub past_contestants: store.Table<(Text, Text), Text> = store.Table(),
}

pub State is store.Tables

// The keys of that round's answers, apart from those of people who are struck out.
pub fn State.counted_keys(self, id: Str, round: Round) -> List<(Text, Text, Int)> {
  claim every key: (Text, Text, Int) {
    result.has(key)
      == (key.0 == id and @guesses.row(key) is not none and not round.struck_out.has(key.1))
  }

  claim result.strictly_sorted((a, b) => a < b)

  var keys = @guesses.keys_in(:under(id))
  keys.retain(key => not round.struck_out.has(key.1))
  keys
}

// The id of each person who has one of those.
pub fn State.contestant_ids(self, id: Str, round: Round) -> List<Text> {
  claim every person_id: Text {
    result.has(person_id) == (@has_answers(id, person_id) and not round.struck_out.has(person_id))
  }

  claim result.all_distinct(it => it)

  Set.of(@counted_keys(id, round).map(key => copy key.1)).keys()
}

// The ids of a series' remaining groups, the oldest first.
pub fn State.group_ids(self, series_id: Str) -> List<Text> {
  claim every id: Text { result.has(id) == @is_group_of(id, series_id) }
  claim result.strictly_sorted((a, b) => a < b)

  @rounds.all_with_key(it => it.series, series_id).keys()
}

pub fn State.closed_group_ids(self, series_id: Str) -> List<Text> {
  claim every id: Text { result.has(id) == @is_closed_group_of(id, series_id) }
  claim result.strictly_sorted((a, b) => a < b)

  @group_ids(series_id).filter(id => @rounds.get(id)?.stage == :closed)
}

// These say what's saved, for claims to compare with. They can't be run, so they give nothing away.

pub spec fn Landmark.saved_bearing(self) -> Bearing {
  @bearing.read(private_rows.read_as(@bearing.owner)) else never
}

// A round's true bearings, in the order of its landmarks.
pub spec fn State.saved_bearings(self, id: Str) -> [Bearing] {
  round = @rounds.row(id) else return []
  round.landmarks.map(it => it.saved_bearing())
}

// One person's answer for the landmark at `position`.
pub spec fn State.saved_answer(self, id: Str, person_id: Str, position: Int) -> Bearing? {
  saved = try @guesses.row((id, person_id, position))
  saved.read(private_rows.read_as(person_id))
}

// One person's answers, in the order of the round's landmarks.
pub spec fn State.saved_answers(self, id: Str, person_id: Str) -> [Bearing?] {
  round = @rounds.row(id) else return []
  range_list(0, round.landmarks.size).map(position => @saved_answer(id, person_id, position))
}

pub spec fn State.is_group_of(self, id: Str, series_id: Str) -> Bool {
  @rounds.row(id) is some(round) and round.series_id(id) == series_id
}

pub spec fn State.is_closed_group_of(self, id: Str, series_id: Str) -> Bool {
  @is_group_of(id, series_id) and @rounds.row(id)?.stage == :closed
}

// Whether that round is closed, and so is another group of its series.
pub spec fn State.has_overall_results(self, id: Str) -> Bool {
  round = @rounds.row(id) else return false
  round.stage == :closed and any other_id: Text {
    other_id != id and @is_closed_group_of(other_id, round.series_id(id))
  }
}

// This includes someone who is struck out. A contestant, a player and someone who has played are
// all one thing, which leaves them out.
pub spec fn State.has_answers(self, id: Str, person_id: Str) -> Bool {
  opaque

  any position: Int { @guesses.row((id, person_id, position)) is not none }
}

pub spec fn State.is_struck_out(self, id: Str, person_id: Str) -> Bool {
  @rounds.row(id) is some(round) and round.struck_out.has(person_id)
}

pub spec fn State.is_contestant(self, id: Str, person_id: Str) -> Bool {
  @has_answers(id, person_id) and not @is_struck_out(id, person_id)
}

// Whether that round is a later group, and that person was a contestant in one that has closed.
pub spec fn State.has_played_before(self, id: Str, person_id: Str) -> Bool {
  @rounds.row(id)?.rerun is some(rerun)
    and @past_contestants.row((rerun.series_id, person_id)) is not none
}

pub spec fn State.has_finished(self, id: Str, person_id: Str) -> Bool {
  opaque

  round = @rounds.row(id) else return false
  every position in 0..round.landmarks.size { @saved_answer(id, person_id, position) is not none }
}

// What someone is called in that round.
pub spec fn State.name_in(self, id: Str, person_id: Str) -> Text {
  if @rounds.row(id)?.stage == :closed { return @kept_names.row((id, person_id)) else "" }
  @names.row(person_id) else ""
}

// Whether each answer is for one of the landmarks of a round that has been opened, and belongs to
// whoever gave it, and only closed rounds have kept names. `invariants`, below, proves that this is
// always so.
pub spec fn State.is_valid(self) -> Bool {
  opaque

  (every key: (Text, Text, Int) {
    if @guesses.row(key) is some(saved) {
      @rounds.row(key.0) is some(round)
        and round.stage != :draft
        and 0 <= key.2 < round.landmarks.size
        and saved.owner == key.1
    }
  })
    and every key: (Text, Text) {
      @kept_names.row(key) is none or @rounds.row(key.0)?.stage == :closed
    }
}

// Whether every round fits its series, and only a series that has been run again has past
// contestants. `rules` and `invariants` prove that this is always so too.
pub spec fn State.has_valid_series(self) -> Bool {
  opaque

  (every id: Text { valid_series.is_numbered(self, id) })
    and (every id: Text, other_id: Text { valid_series.go_together(self, id, other_id) })
    and (every key: (Text, Text, Int) { valid_series.is_remembered(self, key) })
    and every key: (Text, Text) {
      @past_contestants.row(key) is none or @closed_counts.row(key.0) is not none
    }
}

pub proof fn new_state_is_valid() { claim State {}.is_valid() and State {}.has_valid_series() }

pub const database = saved_state.Database<State>.new()

// Users sign in with an email address that they've shown is theirs. Their session is in a cookie.
pub const store_options: saved_state.Options = saved_state.Options {
  members: members.Options {
    token_transport: :cookie,
    names: :confirmed_emails,
    // So that an admin who leaves can be removed by another.
    top_role: Role.admin.rank(),
  },
}

pub State is saved_state.Stored {
  keeps_members = true
  keeps_jobs = true
  staff_role = Role.admin.rank()  // The lowest rank for an export that takes `Staff`.

  // This runs after every change, whichever mutation, job or sign-up made it. If a rule is broken,
  // nothing is saved. Each is in state_rules.stet.
  fn rules(before: State, after: State, edit tx: Tx) {
    // A new table won't compile until it's listed here, as a reminder to give it rules.
    State {
      names: _,
      rounds: _,
      guesses: _,
      kept_names: _,
      closed_counts: _,
      past_contestants: _,
    } = after

    only_own_name(before, after, edit tx)
    hosts_are_in_charge(before, after, edit tx)
    drafts_need_a_host(before, after, edit tx)
    rounds_move_forward(before, after, edit tx)
    groups_are_fixed(before, after, edit tx)
    answers_are_fair(before, after, edit tx)
    only_newcomers_answer(before, after, edit tx)
    closing_keeps_names(before, after, edit tx)
    names_stay(before, after, edit tx)
    counts_stay(before, after, edit tx)
    contestants_stay(before, after, edit tx)

    // So the guards about series in `invariants` never stop a change.
    if not tx.skips_proof {
      proved require if before.is_valid() and before.has_valid_series() { after.has_valid_series() }
    }
  }

  // These are also tested on the rows that a release starts with. Each is in
  // state_invariants.stet.
  fn invariants(before: State, after: State, edit checks: Checks) {
    answers_are_for_landmarks(before, after, edit checks)
    answers_are_their_own(before, after, edit checks)
    names_are_for_closed_rounds(before, after, edit checks)
    nothing_is_left_behind(before, after, edit checks)
    proved require if before.is_valid() and checks.have_passed() { after.is_valid() }

    groups_are_numbered(before, after, edit checks)
    groups_match(before, after, edit checks)
    contestants_play_once(before, after, edit checks)
    past_contestants_are_for_series(before, after, edit checks)
    stored_rounds_fit(before, after, edit checks)
    proved require if before.is_valid() and before.has_valid_series() and checks.have_passed() {
      after.has_valid_series()
    }
  }
}
