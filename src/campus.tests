// The round that the scenes play, and helpers that take it through its stages.
import calls { Edit, ExportCall, Seen }
import csv
import test_tabs { BrowserTab, css }
import server/scenarios { TestClient }
import ../share/angles { Bearing }
import ./account { UserName, joined, signed_in }
import ./answers
import ./hosting
import ./people { invited }
import ./plans { Plan, PlannedLandmark, Title }
import ./rounds { Heading }
import ./series

// Alphabetically, the true bearings are Bridge 350, Library 100, Station 200 and Tower 20.
pub fn campus_plan(title: Title = "Campus", tower: Bearing = 20) -> Plan {
  Plan {
    title,
    instructions: "Stand on the dial in room B12.",
    landmarks: [
      PlannedLandmark { form_key: 71, name: "Tower", bearing: tower },
      PlannedLandmark { form_key: 15, name: "Library", bearing: 100 },
      PlannedLandmark { form_key: 92, name: "Station", bearing: 200 },
      PlannedLandmark { form_key: 48, name: "Bridge", bearing: 350 },
    ],
  }
}

// Returns Hal, who is a host, and the id of his draft.
pub fn drafted_round() -> (TestClient, Text) {
  (hal, _) = invited("Hal", :host)
  id = hal.send(Server.plans.create(campus_plan()))
  (hal, id)
}

pub fn open_round() -> (TestClient, Text) {
  (hal, id) = drafted_round()
  hal.send(Server.hosting.open(seen_by(hal, id)))
  (hal, id)
}

// Opens a round with the same landmarks and bearings, and returns its id.
pub fn open_another(host: TestClient, title: Title) -> Text {
  id = host.send(Server.plans.create(campus_plan(title)))
  host.send(Server.hosting.open(seen_by(host, id)))
  id
}

pub fn with_bearings(plan: Plan, bearings: [Bearing]) -> Plan {
  var changed = copy plan
  for position, bearing in bearings { changed.landmarks[position].bearing = bearing }
  changed
}

// Closes it, whoever hasn't finished.
pub fn close_round(host: TestClient, id: Str) {
  everyone = listed_for(host, id)
  host.send(Server.hosting.close(id, everyone, everyone))
}

// The ids of the contestants on that person's list.
pub fn listed_for(viewer: TestClient, id: Str) -> List<Text> {
  viewer.send(Server.rounds.get(id)).players.map(it => it.id)
}

pub fn first_answer(id: Str, position: Int, guess: Bearing) -> ExportCall<Bearing?> {
  Server.answers.save(id, position, Edit<Bearing?>.of(none, guess))
}

// Answers as many landmarks as there are guesses, starting with the first.
pub fn answer(person: TestClient, id: Str, guesses: [Bearing]) {
  for position, guess in guesses { _ = person.send(first_answer(id, position, guess)) }
}

pub fn withdraw(person: TestClient, id: Str) {
  seen = Seen.of(person.send(Server.rounds.get(id)).my_guesses)
  person.send(Server.answers.withdraw(id, seen))
}

// Has someone join and answer.
pub fn player(name: Str, id: Str, guesses: [Bearing]) -> TestClient {
  person = joined(name)
  answer(person, id, guesses)
  person
}

// Returns Hal and the id of a closed round. These are the misses, clockwise if they're positive:
//
//            Bridge  Library  Station  Tower  Total  Best turn  Left
//     Ann       +12      -10      +15     -5     42          0    42
//     Bo        +90      +90      +94    +90    364        -90     4
//     Cy          0     +100     -100      0    200          0   200
//     Di        -70     -170     -170    -70    480        +70   200
//     Abe        +1        0
pub fn played_round() -> (TestClient, Text) {
  (hal, id) = open_round()
  _ = player("Di", id, [280, 290, 30, 310])
  _ = player("Bo", id, [80, 190, 294, 110])
  _ = player("Ann", id, [2, 90, 215, 15])
  _ = player("Abe", id, [351, 100])
  _ = player("Cy", id, [350, 200, 100, 20])
  close_round(hal, id)
  (hal, id)
}

// Returns Hal, his id and that of an open round that's small enough to score by eye, with Gate at
// 0, Library at 90 and Tower at 180.
pub fn open_room() -> (TestClient, Text, Text) {
  (hal, hal_id) = invited("Hal", :host)
  landmarks: List<PlannedLandmark> = [
    PlannedLandmark { form_key: 0, name: "Gate", bearing: 0 },
    PlannedLandmark { form_key: 1, name: "Library", bearing: 90 },
    PlannedLandmark { form_key: 2, name: "Tower", bearing: 180 },
  ]

  id = hal.send(Server.plans.create(Plan { ..campus_plan(), landmarks }))
  hal.send(Server.hosting.open(seen_by(hal, id)))
  (hal, hal_id, id)
}

// That round once two have answered. Ann's error is 30, and 0 after turning. Bo's is 40 either way.
pub data Room { id: Text, hal: TestClient, hal_id: Text, ann: TestClient, bo: TestClient }

pub fn Room.new() -> Room {
  (hal, hal_id, id) = open_room()
  (ann, bo) = (player("Ann", id, [10, 100, 190]), player("Bo", id, [0, 120, 170]))
  Room { id, hal, hal_id, ann, bo }
}

// The room's round once it's closed. Cy answered Gate alone, Zed was struck out, and Dee took her
// answer back.
pub fn first_group() -> Room {
  room = Room()
  _ = (player("Cy", room.id, [0]), player("Zed", room.id, [0, 90, 180]))
  _ = strike_out(room.hal, room.id, "Zed")
  withdraw(player("Dee", room.id, [0]), room.id)
  close_round(room.hal, room.id)
  room
}

// Runs a closed round again, opens the new group, and returns its id.
pub fn open_next_group(host: TestClient, id: Str) -> Text {
  next_id = host.send(Server.series.run_again(id))
  host.send(Server.hosting.open(seen_by(host, next_id)))
  next_id
}

// Opens the group after `first_group`, and returns its id once these have answered. Dee's error is
// 30, and 0 after turning. Eve's is 275 and 5, and Zed's 25 and 20.
pub fn second_group_plays(room: Room) -> Text {
  id = open_next_group(room.hal, room.id)
  answer(signed_in("Dee"), id, [350, 80, 170])
  _ = player("Eve", id, [90, 180, 275])
  answer(signed_in("Zed"), id, [0, 95, 200])
  id
}

pub fn delete_round(person: TestClient, id: Str) {
  person.send(Server.hosting.delete(seen_by(person, id)))
}

// Has the host strike out the one contestant who has that name, and returns their id.
pub fn strike_out(host: TestClient, id: Str, name: Str) -> Text {
  person_id = contestant_id(host, id, name)
  host.send(Server.hosting.set_struck_out(id, person_id, true))
  person_id
}

pub fn contestant_id(viewer: TestClient, id: Str, name: Str) -> Text {
  [found] = viewer.send(Server.rounds.get(id)).players.filter(it => it.name == name)
    else panic("just one contestant has that name")
  copy found.id
}

pub fn rename(person: TestClient, name: UserName) {
  _ = person.send(Server.account.rename(Edit.of(person.send(Server.account.my_name()), name)))
}

pub fn table_rows(tab: BrowserTab, label: Str) -> List<Text> {
  tab.texts(css("table[aria-label='{label}'] tbody tr"))
}

// Downloads the CSV file, and returns its rows with a bar between the cells.
pub fn spreadsheet_rows(tab: BrowserTab) -> List<Text> {
  tab.click("Download as CSV")
  file = copy tab.downloads().last() else panic("nothing was downloaded")
  csv.rows(file.text(), ',').map(row => row.join("|"))
}

pub fn seen_by(person: TestClient, id: Str) -> Seen<Heading> {
  Seen.of(person.send(Server.rounds.get(id)).heading)
}

// Reads a compass's spokes of one kind, "truth" or "guess", each as in "2 at 100".
pub fn spokes_drawn(tab: BrowserTab, kind: Str) -> List<Text> {
  tab.texts(css("g.{kind} text")).map(number => {
    spoke = css("g.{kind}[data-number='{number}'] .spoke")
    rotation = tab.attribute(spoke, "transform") else ""
    "{number} at {rotation.replace("rotate(", "").replace(")", "")}"
  })
}
