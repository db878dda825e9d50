// How the saved rows have to agree with each other, with a function for each rule.
// `State.invariants` lists them.
part of state

// ## Answers and names
// These add up to `State.is_valid`.

// Whether someone has finished is worked out by counting their answers, which relies on this.
fn answers_are_for_landmarks(before: State, after: State, edit checks: Checks) {
  holds = checks.keeps_rule(
    "an answer is for a landmark of a round that has been opened",
    after.guesses.all_changes(before.guesses, ((round_id, _, position), _, guess) => {
      guess is none
        or (after.rounds.get(round_id) is some(round)
          and round.stage is not :draft
          and 0 <= position < round.landmarks.size)
    }),
  )
  proved require holds
}

// One that belonged to anyone else would count toward finishing, and then be scored as missing.
fn answers_are_their_own(before: State, after: State, edit checks: Checks) {
  holds = checks.keeps_rule(
    "an answer belongs to the person who gave it",
    after.guesses.all_changes(before.guesses, ((_, person_id, _), _, guess) => {
      guess is none or guess?.owner == person_id
    }),
  )
  proved require holds
}

fn names_are_for_closed_rounds(before: State, after: State, edit checks: Checks) {
  holds = checks.keeps_rule(
    "only a closed round keeps names",
    after.kept_names.all_changes(before.kept_names, ((round_id, _), _, name) => {
      name is none or after.rounds.get(round_id)?.stage == :closed
    }),
  )
  proved require holds
}

fn nothing_is_left_behind(before: State, after: State, edit checks: Checks) {
  holds = checks.keeps_rule(
    "a deleted round leaves no answers or names behind",
    after.rounds.all_changes(before.rounds, (id, _, round) => {
      round is not none
        or (after.guesses.count_under(id) == 0 and after.kept_names.count_under(id) == 0)
    }),
  )
  proved require holds
}

// ## Series
// These add up to `State.has_valid_series`. `State.rules` proves that every change keeps that, so a
// `guard_rule` here only has to be proved of a state that has it.

fn groups_are_numbered(before: State, after: State, edit checks: Checks) {
  holds = after.rounds.all_changes(before.rounds, (id, _, _) => {
    valid_series.has_right_number(after, id)
  })

  checks.guard_rule("a draft or open group's number follows those that have closed", holds)
  proved require if after.has_valid_series() { holds }
}

fn groups_match(before: State, after: State, edit checks: Checks) {
  holds = after.rounds.all_changes(before.rounds, (id, _, _) => {
    valid_series.matches_other_groups(after, id)
  })

  checks.guard_rule(
    "a series' groups have the same host, landmarks and bearings, and different numbers",
    holds,
  )
  proved require if after.has_valid_series() { holds }
}

fn contestants_play_once(before: State, after: State, edit checks: Checks) {
  holds = after.rounds.all_changes(before.rounds, (id, _, _) => {
    valid_series.has_right_players(after, id)
  })

  checks.guard_rule(
    "a closed group's contestants are remembered, and have no answers in an open one",
    holds,
  )
  proved require if after.has_valid_series() { holds }
}

fn past_contestants_are_for_series(before: State, after: State, edit checks: Checks) {
  holds = checks.keeps_rule(
    "only a series has past contestants",
    after.past_contestants.all_changes(before.past_contestants, (key, _, played_in) => {
      played_in is none or after.closed_counts.has(key.0)
    }),
  )
  proved require holds
}

// The proof can't follow the guards above to every row, so a start walks the rounds once more.
fn stored_rounds_fit(before: State, after: State, edit checks: Checks) {
  holds = before.rounds.size() > 0 or valid_series.every_round_fits(after)
  checks.guard_rule("every stored round fits its series", holds)
  proved require if after.has_valid_series() { holds }
}
