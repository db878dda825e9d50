// City, the larger of the two rounds that the scenes play. Its host lists its four landmarks out of
// order, and one is just short of north.
import server/scenarios { TestClient }
import ../share/angles { Bearing }
import ./actions { close_round, open_round, player }
import ./people { invited }
import ./plans { Plan, PlannedLandmark, Title }

// Alphabetically, the true bearings are Bridge 350, Library 100, Station 200 and Tower 20.
pub fn city_plan(title: Title = "City", tower: Bearing = 20) -> Plan {
  Plan {
    title,
    instructions: "Stand on the dial in room B12.",
    landmarks: [
      PlannedLandmark { form_key: 71, name: "Tower", bearing: tower },
      PlannedLandmark { form_key: 15, name: "Library", bearing: 100 },
      PlannedLandmark { form_key: 92, name: "Station", bearing: 200 },
      PlannedLandmark { form_key: 48, name: "Bridge", bearing: 350 },
    ],
  }
}

pub const city_spokes: List<Text> = ["1 at 350", "2 at 100", "3 at 200", "4 at 20"]

// Returns Hal, who is a host, and the id of his draft.
pub fn drafted_city() -> (TestClient, Text) {
  (hal, _) = invited("Hal", :host)
  id = hal.send(Server.plans.create(city_plan()))
  (hal, id)
}

pub fn open_city() -> (TestClient, Text) {
  (hal, id) = drafted_city()
  open_round(hal, id)
  (hal, id)
}

// Opens a round with City's landmarks and bearings, and returns its id.
pub fn open_city_as(host: TestClient, title: Title) -> Text {
  id = host.send(Server.plans.create(city_plan(title)))
  open_round(host, id)
  id
}

// Returns Hal and the id of a closed round. These are the misses, clockwise if they're positive:
//
//            Bridge  Library  Station  Tower  Total  Best turn  Left
//     Ann       +12      -10      +15     -5     42          0    42
//     Bo        +90      +90      +94    +90    364        -90     4
//     Cy          0     +100     -100      0    200          0   200
//     Di        -70     -170     -170    -70    480        +70   200
//     Abe        +1        0
pub fn played_city() -> (TestClient, Text) {
  (hal, id) = open_city()
  _ = player("Di", id, [280, 290, 30, 310])
  _ = player("Bo", id, [80, 190, 294, 110])
  _ = player("Ann", id, [2, 90, 215, 15])
  _ = player("Abe", id, [351, 100])
  _ = player("Cy", id, [350, 200, 100, 20])
  close_round(hal, id)
  (hal, id)
}
