// How the saved rows may change, with a function for each rule. `State.rules` lists them.
// `keeps_rule` checks a rule at each change, and `proved require` proves that none can break it.
part of state

// ## Accounts

fn only_own_name(before: State, after: State, edit tx: Tx) {
  holds = tx.keeps_rule(
    "only an admin can set someone else's name",
    after.names.all_changes(before.names, (member_id, _, _) => member_id == tx.user_id)
      or tx.role >= Role.admin.rank(),
  )
  proved require holds
}

// ## Rounds

fn hosts_are_in_charge(before: State, after: State, edit tx: Tx) {
  holds = tx.keeps_rule(
    "a host makes and changes a round, and an admin only deletes it or closes it for a disabled host",
    after.rounds.all_changes(before.rounds, (_, old_round, new_round) => {
      match (old_round, new_round) {
        (none, some(made)) => made.host_id == tx.user_id and tx.role >= Role.host.rank()
        (some(was), some(now)) if was.host_id == tx.user_id => now.host_id == was.host_id
        (some(was), some(now)) => tx.role >= Role.admin.rank()
          and tx.members.get(was.host_id)?.disabled == true
          and now == Round { ..was, stage: :closed, since: now.since }
        (some(was), none) => was.host_id == tx.user_id or tx.role >= Role.admin.rank()
        (none, none) => true
      }
    }),
  )
  proved require holds
}

fn drafts_need_a_host(before: State, after: State, edit tx: Tx) {
  holds = tx.keeps_rule(
    "only someone who is still a host edits or opens a draft",
    after.rounds.all_changes(before.rounds, (_, old_round, new_round) => {
      old_round?.stage != :draft or new_round is none or tx.role >= Role.host.rank()
    }),
  )
  proved require holds
}

fn rounds_move_forward(before: State, after: State, edit tx: Tx) {
  holds = tx.keeps_rule(
    "a round only moves forward, opening fixes its landmarks, and closing fixes the rest",
    after.rounds.all_changes(before.rounds, (_, old_round, new_round) => {
      now = new_round else return true
      was = old_round else return now.stage is :draft
      match was.stage {
        :draft => now.stage is not :closed
        :open => now.stage is not :draft and now.landmark_names() == was.landmark_names()
        :closed => now == was
      }
    }),
  )
  proved require holds
}

fn groups_are_fixed(before: State, after: State, edit tx: Tx) {
  holds = tx.keeps_rule(
    "a round keeps its series and its number, and a later group its landmarks and bearings",
    after.rounds.all_changes(before.rounds, (_, old_round, new_round) => {
      (some(was), some(now)) = (old_round, new_round) else return true
      now.rerun == was.rerun and (was.rerun is none or now.landmarks == was.landmarks)
    }),
  )
  proved require holds
}

// ## Answers

fn answers_are_fair(before: State, after: State, edit tx: Tx) {
  holds = tx.keeps_rule(
    "only you change your answers, only while the round is open, and not as its host or struck out",
    after.guesses.all_changes(before.guesses, ((round_id, person_id, _), _, guess) => {
      round = after.rounds.get(round_id) else return guess is none
      person_id == tx.user_id
        and round.stage is :open
        and round.host_id != person_id
        and not round.struck_out.has(person_id)
    }),
  )
  proved require holds
}

fn only_newcomers_answer(before: State, after: State, edit tx: Tx) {
  holds = tx.keeps_rule(
    "neither an admin nor an earlier group's contestant changes an answer in a later group",
    after.guesses.all_changes(before.guesses, ((round_id, person_id, _), _, _) => {
      rerun = after.rounds.get(round_id)?.rerun else return true
      tx.role < Role.admin.rank() and not after.past_contestants.has((rerun.series_id, person_id))
    }),
  )
  proved require holds
}

// ## The names that a closed round keeps

fn closing_keeps_names(before: State, after: State, edit tx: Tx) {
  holds = tx.keeps_rule(
    "closing a round keeps its host's and contestants' names",
    after.rounds.all_changes(before.rounds, (id, _, new_round) => {
      round = new_round else return true
      round.stage is not :closed
        or (after.kept_names.has((id, round.host_id))
          and after.counted_keys(id, round).all(key => after.kept_names.has((id, key.1))))
    }),
  )
  proved require holds
}

fn names_stay(before: State, after: State, edit tx: Tx) {
  holds = tx.keeps_rule(
    "a kept name is what that person was called, and stays for as long as its round does",
    after.kept_names.all_changes(before.kept_names, ((round_id, person_id), was, now) => {
      if not after.rounds.has(round_id) { return now is none }
      was is none and now == some(Text(after.names.get(person_id) else ""))
    }),
  )
  proved require holds
}

// ## What a series remembers

fn counts_stay(before: State, after: State, edit tx: Tx) {
  holds = tx.keeps_rule(
    "a series is remembered until its last group is deleted",
    after.closed_counts.all_changes(before.closed_counts, (series_id, _, count) => {
      (count is none) == after.group_ids(series_id).is_empty()
    }),
  )
  proved require holds
}

fn contestants_stay(before: State, after: State, edit tx: Tx) {
  holds = tx.keeps_rule(
    "a series remembers only its closed groups' contestants, and for as long as it lasts",
    after.past_contestants.all_changes(before.past_contestants, (key, was, now) => {
      (series_id, person_id) = key
      if not after.closed_counts.has(series_id) { return now is none }
      (none, some(id)) = (was, now) else return false
      after.rounds.get(id) is some(round)
        and round.stage is :closed
        and round.series_id(id) == series_id
        and after.guesses.count_under((id, person_id)) > 0
        and not round.struck_out.has(person_id)
    }),
  )
  proved require holds
}
