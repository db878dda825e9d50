// Plays generated steps on the real server and on a plain model of NOTES.md. After each one, all
// that each person is shown has to agree. The model shares no code with the server.
import calls { Edit, Seen }
import server/scenarios { TestClient, kill, start }
import ../share/angles { Bearing }
import ./account { UserName, signed_in }
import ./actions { answer, rename, with_bearings, withdraw }
import ./answers
import ./city { open_city_as }
import ./hosting
import ./main { play }
import ./people { invited }
import ./plans
import ./results { Entry }
import ./rounds { RoundView }

// Hal hosts the first round and Ida the second, and each can play in the other's.
const first_names: List<UserName> = ["Hal", "Ida", "Ann", "Bo"]
type Who = Int where 0 <= it <= 3
const everyone: List<Who> = [0, 1, 2, 3]
type Which = Int where 0 <= it <= 1
type Position = Int where 0 <= it <= 3

type Step =
  | answer(Who, Which, Position, Bearing)
  | finish(Who, Which, [Bearing; 4])
  | copy_neighbor(Who, Which)  // which makes ties
  | withdraw(Who, Which)
  | correct(Who, Which, [Bearing; 4])
  | close(Who, Which, listed: [Bool; 4], warned_about: [Bool; 4])
  | close_anyway(Who, Which)
  | close_as_admin(Which, is_host_disabled: Bool)
  | strike(Who, Which, target: Who, is_out: Bool)
  | rename(Who, like: Who)  // to the name that someone began with
  | crash

type Steps = List<Step> where it.size <= 16

data ModelRound {
  truths: List<Bearing>,
  sheets: List<List<Bearing?>>,
  names: List<UserName> = first_names,
  struck: [Bool; 4] = [false; 4],
  is_closed: Bool = false,
}

type Lab {
  people: List<TestClient>,
  person_ids: List<Text>,
  ids: List<Text>,
  model: List<ModelRound>,
}

fn blank_sheet() -> List<Bearing?> { List.filled(4, none) }
fn answered(sheet: [Bearing?]) -> Int { sheet.count(it => it is not none) }

// As if those who are struck out had never played.
fn ModelRound.counted(self) -> ModelRound {
  sheets = everyone.map(who => if @struck[who] { blank_sheet() } else { copy @sheets[who] })
  ModelRound { ..self, sheets }
}

fn Lab.new() -> Lab {
  accounts =
    everyone.map(who => invited(first_names[who], if who < 2 { :host } else { :contestant }))
  (people, person_ids) = (accounts.map(it => it.0), accounts.map(it => it.1))
  ids: List<Text> = [open_city_as(people[0], "City"), open_city_as(people[1], "Town")]
  round = ModelRound { truths: [350, 100, 200, 20], sheets: List.filled(4, blank_sheet()) }
  Lab { people, person_ids, ids, model: List.filled(2, round) }
}

// ## The steps
// Each expects the server to accept just what the model does.

fn Lab.take(edit self, step: Step) {
  match step {
    :answer(who, which, position, guess) => @answer(who, which, position, guess)
    :finish(who, which, guesses) => for position, guess in guesses {
      @answer(who, which, position, guess)
    }
    :copy_neighbor(who, which) => for position, guess in copy @model[which].sheets[(who + 1) % 4] {
      if guess is some(bearing) { @answer(who, which, position, bearing) }
    }
    :withdraw(who, which) => @withdraw(who, which)
    :correct(who, which, truths) => @correct(who, which, truths)
    :close(who, which, listed, warned_about) => @close(who, which, listed, warned_about)
    :close_anyway(who, which) => @close_anyway(who, which)
    :close_as_admin(which, is_host_disabled) => @close_as_admin(which, is_host_disabled)
    :strike(who, which, target, is_out) => @strike(who, which, target, is_out)
    :rename(who, like) => @rename(who, first_names[like])
    :crash => {
      kill()
      start([])
    }
  }
}

fn Lab.may_play(self, who: Int, which: Int) -> Bool {
  who != which and not @model[which].is_closed and not @model[which].struck[who]
}

fn Lab.may_run(self, who: Int, which: Int) -> Bool { who == which and not @model[which].is_closed }

fn Lab.answer(edit self, who: Int, which: Int, position: Int, guess: Bearing) {
  change = Edit<Bearing?>.of(@model[which].sheets[who][position], guess)
  reply = @people[who].post_call(Server.answers.save(@ids[which], position, change))
  expect reply.status() == if @may_play(who, which) { 200 } else { 403 }
  if @may_play(who, which) { @model[which].sheets[who][position] = guess }
}

fn Lab.withdraw(edit self, who: Int, which: Int) {
  seen = Seen.of(@model[which].sheets[who])
  reply = @people[who].post_call(Server.answers.withdraw(@ids[which], seen))
  expect reply.status() == if @may_play(who, which) { 200 } else { 403 }
  if @may_play(who, which) { @model[which].sheets[who] = blank_sheet() }
}

fn Lab.correct(edit self, who: Int, which: Int, truths: [Bearing]) {
  plan = @people[which].send(Server.plans.get(@ids[which]))
  change = Edit.of(plan, with_bearings(plan, truths))
  reply = @people[who].post_call(Server.plans.update(@ids[which], change))
  expect reply.status() == if who != which { 403 } else if @may_run(who, which) { 200 } else { 400 }
  if @may_run(who, which) { @model[which].truths = truths }
}

fn Lab.close(edit self, who: Int, which: Int, listed: [Bool], warned_about: [Bool]) {
  sheets = @model[which].counted().sheets
  is_surprise = any i in 0..4 { 0 < answered(sheets[i]) < 4 and not warned_about[i] }
  is_unseen = any i in 0..4 { answered(sheets[i]) == 4 and not listed[i] }
  is_accepted = @may_run(who, which) and not is_surprise and not is_unseen
  listed_ids = everyone.filter(it => listed[it]).map(it => copy @person_ids[it])
  leaving_out = everyone.filter(it => warned_about[it]).map(it => copy @person_ids[it])
  reply = @people[who].post_call(Server.hosting.close(@ids[which], listed_ids, leaving_out))
  expect reply.status() == if who != which { 403 } else if is_accepted { 200 } else { 400 }
  if is_accepted { @model[which].is_closed = true }
}

fn Lab.close_anyway(edit self, who: Int, which: Int) {
  reply = @people[who].post_call(Server.hosting.close_anyway(@ids[which]))
  expect reply.status() == if who != which { 403 } else if @may_run(who, which) { 200 } else { 400 }
  if @may_run(who, which) { @model[which].is_closed = true }
}

// The host is enabled again afterward.
fn Lab.close_as_admin(edit self, which: Int, is_host_disabled: Bool) {
  admin = signed_in("admin")
  admin.send(Server.people.set_disabled(@person_ids[which], is_host_disabled))
  is_accepted = is_host_disabled and not @model[which].is_closed
  expect admin.send(Server.hosting.may_close(@ids[which])) == is_accepted
  reply = admin.post_call(Server.hosting.close_anyway(@ids[which]))
  expect reply.status() == if not is_host_disabled { 403 } else if is_accepted { 200 } else { 400 }
  if is_accepted { @model[which].is_closed = true }
  admin.send(Server.people.set_disabled(@person_ids[which], false))
  @people[which] = signed_in(first_names[which])
}

fn Lab.strike(edit self, who: Int, which: Int, target: Int, is_out: Bool) {
  is_accepted = @may_run(who, which) and answered(@model[which].sheets[target]) > 0
  striking = Server.hosting.set_struck_out(@ids[which], @person_ids[target], is_out)
  reply = @people[who].post_call(striking)
  expect reply.status() == if who != which { 403 } else if is_accepted { 200 } else { 400 }
  if is_accepted { @model[which].struck[target] = is_out }
}

fn Lab.rename(edit self, who: Int, name: UserName) {
  rename(@people[who], name)
  for edit round in @model {
    if not round.is_closed { round.names[who] = name }
  }
}

// ## Scoring

fn ModelRound.error(self, who: Int, turn: Int) -> Int {
  var total = 0
  for position, guess in @sheets[who] {
    apart = ((guess else never) + turn + 720 - @truths[position]) % 360
    total += min(apart, 360 - apart)
  }

  total
}

// Gives the error, the best turn and the error after it. Turns are tried as 0, 1, -1, 2, -2 and so
// on.
fn ModelRound.score(self, who: Int) -> (Int, Int, Int)? {
  if answered(@sheets[who]) < 4 { return none }
  var best = 0
  for size in 1..=180 {
    for turn in [size, -size] {
      if @error(who, turn) < @error(who, best) { best = turn }
    }
  }

  (@error(who, 0), best, @error(who, best))
}

// ## What people are shown

fn Lab.may_see(self, who: Int, which: Int) -> Bool {
  round = @model[which].counted()
  not round.is_closed or who == which or answered(round.sheets[who]) > 0
}

fn Lab.check_all(self) {
  for which, whole in @model {
    round = whole.counted()
    scores = List.filled_by(4, who => if round.is_closed { round.score(who) } else { none })
    for who, person in @people {
      found = copy person.send(Server.rounds.list()).first_where(it => it.heading.id == @ids[which])
      may_copy = who < 2 and @may_see(who, which) and (who == which or round.is_closed)
      expect bearings_in_copy(person, @ids[which])
        == if may_copy { some(copy round.truths) } else { none }
      if not @may_see(who, which) {
        expect found is none
        expect person.send(Server.rounds.get(@ids[which])) fails e and e.kind is :forbidden
        continue
      }

      shown = person.send(Server.rounds.get(@ids[which]))
      expect shown.my_guesses == whole.sheets[who] and shown.is_struck_out == whole.struck[who]
      expect shown.may_copy == may_copy
      marked = everyone.filter(it => whole.struck[it] and who == which and not whole.is_closed)
      expect shown.struck_out.map(it => (it.id, it.name)).sorted()
        == marked.map(it => (copy @person_ids[it], Text(whole.names[it]))).sorted()
      check_screen(shown, round, scores, who)
      listed = found else panic("a round that they may see is listed")
      expect listed.heading == shown.heading and shown.heading.host_name == round.names[which]
      expect listed.is_struck_out == whole.struck[who]
      expect listed.player_count == round.sheets.count(it => answered(it) > 0)
      expect listed.my_answer_count == answered(round.sheets[who])
      expect listed.my_score.map(it => (it.error, Int(it.turn), it.turned_error)) == scores[who]
    }
  }
}

fn bearings_in_copy(person: TestClient, id: Str) -> List<Bearing>? {
  original = person.send(Server.plans.copy_of(id)) catch refusal {
    expect refusal.kind is :forbidden
    return none
  }

  original.plan.landmarks.map(it => it.bearing)
}

fn check_screen(shown: RoundView, round: ModelRound, scores: [(Int, Int, Int)?], viewer: Int) {
  names = round.names.map(it => Text(it))
  players = everyone.filter(who => answered(round.sheets[who]) > 0).sorted_by(who => names[who][..])
  expect shown.players.map(it => (it.name, it.answered, it.has_finished)) == players.map(
    who => (names[who], answered(round.sheets[who]), answered(round.sheets[who]) == 4)
  )

  expect (shown.results is not none) == round.is_closed
  results = shown.results else return
  expect results.truths == round.truths
  expect results.entries.map(it => (it.name, it.is_me, it.guesses))
    == players.map(who => (names[who], who == viewer, round.sheets[who]))
  for index, who in players { check_standing(results.entries[index], scores, who) }
}

fn check_standing(entry: Entry, scores: [(Int, Int, Int)?], who: Int) {
  expect entry.standing.map(it => (it.score.error, Int(it.score.turn), it.score.turned_error))
    == scores[who]

  (error, _, turned_error) = scores[who] else return
  ranked = scores.filter_map(it => it)
  expect ranked.map(it => it.0).sorted().find(error).map(it => it + 1) == entry.standing?.place
  expect ranked.map(it => it.2).sorted().find(turned_error).map(it => it + 1)
    == entry.standing?.turned_place
}

fn compare(steps: [Step]) {
  play(() => {
    var lab = Lab()

    // Both rounds end up closed, so that every run compares their results, and then tries to change
    // them.
    ending: List<Step> = [
      :close(0, 0, [true; 4], [true; 4]),
      :close(1, 1, [true; 4], [true; 4]),
      :rename(0, 3),
      :rename(3, 2),
    ]
    for step in steps + ending {
      lab.take(step)
      lab.check_all()
    }
  })
}

test "the server agrees with a plain model of two rounds" (
  anns: [Bearing; 4],
  bos: [Bearing; 4],
  steps: Steps,
) with scenarios {
  set_time_limit(5m)
  beginning: List<Step> = [:finish(2, 0, anns), :finish(3, 0, bos)]
  compare(beginning + steps)
}

test "the server agrees with a plain model through every kind of step" with scenarios {
  compare([
    :finish(3, 0, [359, 0, 180, 1]),
    :copy_neighbor(2, 0),
    :finish(1, 0, [80, 190, 290, 110]),
    :finish(0, 0, [350, 100, 200, 20]),
    :finish(0, 1, [0, 0, 0, 0]),
    :answer(2, 1, 0, 10),
    :answer(2, 1, 1, 20),
    :answer(2, 1, 3, 30),
    :answer(3, 1, 2, 40),
    :withdraw(3, 1),
    :close(1, 1, [true; 4], [false; 4]),
    :correct(1, 1, [120, 120, 240, 240]),
    :correct(0, 1, [1, 2, 3, 4]),
    :rename(1, 2),
    :strike(0, 0, 3, true),
    :answer(3, 0, 0, 5),
    :withdraw(3, 0),
    :answer(3, 1, 0, 5),
    :strike(1, 1, 3, true),
    :strike(1, 0, 3, false),
    :strike(0, 0, 0, true),
    :strike(0, 0, 3, false),
    :strike(0, 0, 1, true),
    :crash,
    :close(0, 0, [true, true, true, false], [true; 4]),
    :close(0, 0, [false, false, true, true], [false; 4]),
    :rename(2, 0),
    :strike(0, 0, 1, false),
    :answer(3, 0, 0, 350),
    :withdraw(2, 0),
    :correct(0, 0, [1, 2, 3, 4]),
    :close_anyway(0, 1),
    :close_as_admin(1, false),
    :close_as_admin(1, true),
    :close_anyway(1, 1),
  ])
}
