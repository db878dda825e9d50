// Plays generated steps on one series, and on a plain model of NOTES.md. The model keeps
// every group that there has ever been, and shares no code with the server.
import calls { Edit, Seen }
import server/scenarios { TestClient, kill, start }
import ../share/angles { Bearing }
import ./account { signed_in }
import ./actions { answer, delete_round, open_round }
import ./answers
import ./city { open_city_as }
import ./hosting
import ./main { play }
import ./overall { OwnPlaces }
import ./people { invited }
import ./plans
import ./rounds
import ./series

const names: List<Text> = ["Ann", "Bo", "Cy", "Di"]
const truths: List<Int> = [350, 100, 200, 20]
type Who = Int where 0 <= it <= 3
const everyone: List<Who> = [0, 1, 2, 3]

// Counts back from the newest group that's left. The steps without one are for the newest.
type Age = Int where 0 <= it <= 2

type Step =
  | finish(Who, [Bearing; 4])
  | finish_perfectly(Who)  // which makes ties
  | begin(Who)
  | withdraw(Who)
  | strike(Who, is_out: Bool)
  | set_admin(Who, Bool)
  | close
  | run_again(Age)
  | next_group  // Closes the newest, and runs it again.
  | delete(Age)
  | play_copy(Age)  // which leaves the model as it was
  | crash

type Steps = List<Step> where it.size <= 12

data Group {
  id: Text,
  number: Int,
  sheets: List<List<Bearing?>> = List.filled(4, List.filled(4, none)),
  struck: [Bool; 4] = [false; 4],
  is_closed: Bool = false,
  is_deleted: Bool = false,
}

fn Group.has_answer(self, who: Int) -> Bool { @sheets[who].any(it => it is not none) }
fn Group.counts(self, who: Int) -> Bool { @is_closed and @has_answer(who) and not @struck[who] }

// The error as pointed, and after the best turn.
fn Group.errors(self, who: Int) -> (Int, Int)? {
  if not @counts(who) or @sheets[who].has(none) { return none }
  by_turn = List.filled_by(360, turn => [0, 1, 2, 3].sum(position => {
    apart = ((@sheets[who][position] else never) + turn + 360 - truths[position]) % 360
    min(apart, 360 - apart)
  }))

  (by_turn[0], by_turn.min() else never)
}

type Lab {
  hal: TestClient,
  admin: TestClient,
  people: List<TestClient>,
  person_ids: List<Text>,
  admins: [Bool; 4] = [false; 4],
  groups: List<Group>,
}

fn Lab.new() -> Lab {
  (hal, accounts) = (invited("Hal", :host).0, names.map(name => invited(name)))
  Lab {
    groups: [Group { id: open_city_as(hal, "City"), number: 1 }],
    hal,
    admin: signed_in("admin"),
    people: accounts.map(it => it.0),
    person_ids: accounts.map(it => it.1),
  }
}

// The position in `groups` of a group that's left.
fn Lab.find(self, age: Int) -> Int? {
  left = List.filled_by(@groups.size, i => i).filter(i => not @groups[i].is_deleted).reversed()
  if left.is_empty() { none } else { left[age % left.size] }
}

fn Lab.is_kept_out(self, who: Int, group: Group) -> Bool {
  not group.is_closed and group.number > 1 and (@admins[who] or @groups.any(it => it.counts(who)))
}

// ## The steps

fn Lab.take(edit self, step: Step) {
  newest = @find(0) else return
  match step {
    :finish(who, guesses) => @answer(who, newest, guesses)
    :finish_perfectly(who) => @answer(who, newest, [350, 100, 200, 20])
    :begin(who) => @answer(who, newest, [0])
    :withdraw(who) => @answer(who, newest, [])
    :strike(who, is_out) => {
      is_accepted = not @groups[newest].is_closed and @groups[newest].has_answer(who)
      striking = Server.hosting.set_struck_out(@groups[newest].id, @person_ids[who], is_out)
      expect @hal.post_call(striking).status() == if is_accepted { 200 } else { 400 }
      if is_accepted { @groups[newest].struck[who] = is_out }
    }
    :set_admin(who, is_admin) => {
      @admin.send(
        Server.people.set_role(@person_ids[who], if is_admin { :admin } else { :contestant })
      )
      @admins[who] = is_admin
    }
    :close => @close(newest)
    :run_again(age) => @run_again(@find(age) else never)
    :next_group => {
      @close(newest)
      @run_again(newest)
    }
    :delete(age) => {
      at = @find(age) else never
      delete_round(@admin, @groups[at].id)
      @groups[at].is_deleted = true
    }
    :play_copy(age) => @play_copy(@find(age) else never)
    :crash => {
      kill()
      start([])
    }
  }
}

// With no guesses, this takes their answers back.
fn Lab.answer(edit self, who: Int, at: Int, guesses: [Bearing]) {
  group = copy @groups[at]
  may_answer = not group.is_closed and not group.struck[who] and not @is_kept_out(who, group)
  status = if may_answer { 200 } else { 403 }
  for position, guess in guesses {
    change = Edit<Bearing?>.of(group.sheets[who][position], guess)
    expect @people[who].post_call(Server.answers.save(group.id, position, change)).status()
      == status
    if may_answer { @groups[at].sheets[who][position] = guess }
  }

  if not guesses.is_empty() { return }
  withdrawing = Server.answers.withdraw(group.id, Seen.of(group.sheets[who]))
  expect @people[who].post_call(withdrawing).status() == status
  if may_answer { @groups[at].sheets[who] = List.filled(4, none) }
}

fn Lab.close(edit self, at: Int) {
  if not @groups[at].is_closed { @hal.send(Server.hosting.close_anyway(@groups[at].id)) }
  @groups[at].is_closed = true
}

fn Lab.run_again(edit self, at: Int) {
  again = Server.series.run_again(@groups[at].id)
  if @groups.any(it => not it.is_closed and not it.is_deleted) {
    expect @hal.post_call(again).status() == 400
    return
  }

  id = @hal.send(again)
  open_round(@hal, id)
  @groups.push(Group { id, number: 1 + @groups.count(it => it.is_closed) })
}

fn Lab.play_copy(self, at: Int) {
  id = @hal.send(Server.plans.create(@hal.send(Server.plans.copy_of(@groups[at].id)).plan))
  open_round(@hal, id)
  for person in @people { answer(person, id, [0]) }
  @hal.send(Server.hosting.close_anyway(id))
  expect @hal.send(Server.rounds.get(id)).heading.group == 1 and shown_whole(@hal, id) is none
}

// ## What people are shown

// Each contestant of a remaining closed group, with its number and their two overall places.
fn Lab.standings(self) -> List<(Text, Int, (Int, Int)?)> {
  left = @groups.filter(it => not it.is_deleted)
  rows = left.flat_map(group => {
    everyone.filter(who => group.counts(who)).map(who => (who, group.number, group.errors(who)))
  })

  ranked = rows.filter_map(it => it.2)
  (as_pointed, turned) = (ranked.map(it => it.0).sorted(), ranked.map(it => it.1).sorted())
  rows.sorted_by(it => it.0).map(((who, number, errors)) => {
    places =
      errors.map(it => (1 + (as_pointed.find(it.0) else never), 1 + (turned.find(it.1) else never)))
    (copy names[who], number, places)
  })
}

fn Lab.check_all(self) {
  standings = @standings()
  has_overall = @groups.count(it => it.is_closed and not it.is_deleted) >= 2
  for group in @groups {
    if group.is_deleted { continue }
    is_shown = has_overall and group.is_closed
    expect @hal.send(Server.rounds.get(group.id)).heading.group == group.number
    expect shown_whole(@hal, group.id) == if is_shown { some(copy standings) } else { none }
    for who, person in @people {
      if group.is_closed and not group.counts(who) and not @admins[who] {
        expect person.post_call(Server.overall.get(group.id)).status() == 403
        continue
      }

      kept_out = person.send(Server.rounds.get(group.id)).kept_out
      expect (kept_out is not none) == @is_kept_out(who, group)
      is_offered = is_shown and (@admins[who] or group.errors(who) is not none)
      expect person.send(Server.overall.is_offered(group.id)) == is_offered
      if not is_offered {
        expect person.send(Server.overall.get(group.id)) is none
      } else if @admins[who] {
        expect shown_whole(person, group.id) == some(copy standings)
      } else {
        [(_, _, some((place, turned_place)))] =
          standings.filter(it => it.0 == names[who]) else panic("nobody is in two groups")
        ranked_count = standings.count(it => it.2 is not none)
        expect person.send(Server.overall.get(group.id))
          == some(:own(OwnPlaces { place, turned_place, ranked_count }))
      }
    }
  }
}

fn shown_whole(viewer: TestClient, id: Str) -> List<(Text, Int, (Int, Int)?)>? {
  :everyone(all) = (try viewer.send(Server.overall.get(id))) else panic("they see everyone")
  all.entries.sorted_by(it => it.entry.name[..]).map(it => {
    (copy it.entry.name, it.group, it.standing.map(own => (own.place, own.turned_place)))
  })
}

fn compare(steps: [Step]) {
  play(() => {
    var lab = Lab()
    for step in steps {
      lab.take(step)
      lab.check_all()
    }
  })
}

test "the server agrees with a plain model of a series" (anns: [Bearing; 4], steps: Steps)
    with scenarios {
  set_time_limit(5m)
  beginning: List<Step> = [:finish(0, anns), :next_group]
  ending: List<Step> = [:next_group, :finish_perfectly(0), :finish_perfectly(3), :close]
  compare(beginning + steps + ending)
}

test "the server agrees with a plain model of a series through every kind of step" with scenarios {
  compare([
    :set_admin(3, true),
    :finish_perfectly(0),
    :begin(1),
    :begin(2),
    :begin(3),
    :strike(1, true),
    :withdraw(2),
    :withdraw(3),
    :run_again(0),
    :next_group,
    :play_copy(0),
    :begin(0),
    :begin(3),
    :finish_perfectly(1),
    :delete(0),
    :run_again(0),
    :finish_perfectly(1),
    :strike(1, true),
    :strike(1, false),
    :set_admin(1, true),
    :withdraw(1),
    :next_group,
    :set_admin(1, false),
    :set_admin(3, false),
    :finish(3, [80, 190, 290, 110]),
    :begin(2),
    :close,
    :play_copy(1),
    :delete(2),
    :delete(0),
    :crash,
    :run_again(0),
    :begin(0),
    :begin(2),
    :close,
  ])
}
