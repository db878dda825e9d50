// The round that the scenes play, and helpers that take it through its stages.
import calls { Seen }
import test_tabs { BrowserTab, css }
import server/scenarios { TestClient }
import ../share/angles { Bearing }
import ./hosting
import ./people { invited }
import ./plans { Plan, PlannedLandmark, Title }
import ./rounds { Heading }

// Alphabetically, the true bearings are Bridge 350, Library 100, Station 200 and Tower 20.
pub fn campus_plan(title: Title = "Campus", tower: Bearing = 20) -> Plan {
  Plan {
    title,
    instructions: "Stand on the dial in room B12.",
    landmarks: [
      PlannedLandmark { form_key: 71, name: "Tower", bearing: tower },
      PlannedLandmark { form_key: 15, name: "Library", bearing: 100 },
      PlannedLandmark { form_key: 92, name: "Station", bearing: 200 },
      PlannedLandmark { form_key: 48, name: "Bridge", bearing: 350 },
    ],
  }
}

// Returns Hal, who is a host, and the id of his draft.
pub fn drafted_round() -> (TestClient, Text) {
  (hal, _) = invited("Hal", :host)
  id = hal.send(Server.plans.create(campus_plan()))
  (hal, id)
}

pub fn open_round() -> (TestClient, Text) {
  (hal, id) = drafted_round()
  hal.send(Server.hosting.open(seen_by(hal, id)))
  (hal, id)
}

pub fn seen_by(person: TestClient, id: Str) -> Seen<Heading> {
  Seen.of(person.send(Server.rounds.get(id)).heading)
}

// Reads a compass's spokes of one kind, "truth" or "guess", each as in "2 at 100".
pub fn spokes_drawn(tab: BrowserTab, kind: Str) -> List<Text> {
  tab.texts(css("g.{kind} text")).map(number => {
    spoke = css("g.{kind}[data-number='{number}'] .spoke")
    rotation = tab.attribute(spoke, "transform") else ""
    "{number} at {rotation.replace("rotate(", "").replace(")", "")}"
  })
}
