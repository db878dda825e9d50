// What people do to a round in a scene, by calling the server as the page would.
import calls { Edit, ExportCall, Seen }
import server/scenarios { TestClient }
import ../share/angles { Bearing }
import ./account { UserName, joined }
import ./answers
import ./hosting
import ./plans { Plan }
import ./rounds { Heading }
import ./series

// ## Hosts

pub fn with_bearings(plan: Plan, bearings: [Bearing]) -> Plan {
  var changed = copy plan
  for position, bearing in bearings { changed.landmarks[position].bearing = bearing }
  changed
}

pub fn open_round(host: TestClient, id: Str) { host.send(Server.hosting.open(seen_by(host, id))) }

// Closes it, whoever hasn't finished.
pub fn close_round(host: TestClient, id: Str) {
  everyone = listed_for(host, id)
  host.send(Server.hosting.close(id, everyone, everyone))
}

// Runs a closed round again, opens the new group, and returns its id.
pub fn open_next_group(host: TestClient, id: Str) -> Text {
  next_id = host.send(Server.series.run_again(id))
  open_round(host, next_id)
  next_id
}

pub fn delete_round(person: TestClient, id: Str) {
  person.send(Server.hosting.delete(seen_by(person, id)))
}

// Has the host strike out the one contestant who has that name, and returns their id.
pub fn strike_out(host: TestClient, id: Str, name: Str) -> Text {
  person_id = contestant_id(host, id, name)
  host.send(Server.hosting.set_struck_out(id, person_id, true))
  person_id
}

// Saves a copy without edits, and returns its id.
pub fn save_copy(host: TestClient, id: Str) -> Text {
  host.send(Server.plans.create(host.send(Server.plans.copy_of(id)).plan))
}

// ## Contestants

pub fn first_answer(id: Str, position: Int, guess: Bearing) -> ExportCall<Bearing?> {
  Server.answers.save(id, position, Edit<Bearing?>.of(none, guess))
}

// Answers as many landmarks as there are guesses, starting with the first.
pub fn answer(person: TestClient, id: Str, guesses: [Bearing]) {
  for position, guess in guesses { _ = person.send(first_answer(id, position, guess)) }
}

pub fn withdraw(person: TestClient, id: Str) {
  seen = Seen.of(person.send(Server.rounds.get(id)).my_guesses)
  person.send(Server.answers.withdraw(id, seen))
}

// Has someone join and answer.
pub fn player(name: Str, id: Str, guesses: [Bearing]) -> TestClient {
  person = joined(name)
  answer(person, id, guesses)
  person
}

pub fn rename(person: TestClient, name: UserName) {
  _ = person.send(Server.account.rename(Edit.of(person.send(Server.account.my_name()), name)))
}

// ## What someone is shown

pub fn seen_by(person: TestClient, id: Str) -> Seen<Heading> {
  Seen.of(person.send(Server.rounds.get(id)).heading)
}

// The ids of the contestants on that person's list.
pub fn listed_for(viewer: TestClient, id: Str) -> List<Text> {
  viewer.send(Server.rounds.get(id)).players.map(it => it.id)
}

pub fn contestant_id(viewer: TestClient, id: Str, name: Str) -> Text {
  [found] = viewer.send(Server.rounds.get(id)).players.filter(it => it.name == name)
    else panic("just one contestant has that name")
  copy found.id
}

pub fn saved_landmarks(host: TestClient, id: Str) -> List<Text> {
  host.send(Server.plans.get(id)).landmarks.map(it => "{it.name} {it.bearing}")
}
