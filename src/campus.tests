// Campus, the smaller of the two rounds that the scenes play, which can be scored by eye.
import server/scenarios { TestClient }
import ./account { signed_in }
import ./actions { answer, close_round, open_next_group, open_round, player, strike_out, withdraw }
import ./people { invited }
import ./plans { Plan, PlannedLandmark }

pub const campus_landmarks: List<Text> = ["Gate 0", "Library 90", "Tower 180"]
pub const campus_spokes: List<Text> = ["1 at 0", "2 at 90", "3 at 180"]

// Returns Hal, his id and that of Campus, which is open.
pub fn open_campus() -> (TestClient, Text, Text) {
  (hal, hal_id) = invited("Hal", :host)
  landmarks: List<PlannedLandmark> = [
    PlannedLandmark { form_key: 0, name: "Gate", bearing: 0 },
    PlannedLandmark { form_key: 1, name: "Library", bearing: 90 },
    PlannedLandmark { form_key: 2, name: "Tower", bearing: 180 },
  ]

  plan = Plan { title: "Campus", instructions: "Stand on the dial in room B12.", landmarks }
  id = hal.send(Server.plans.create(plan))
  open_round(hal, id)
  (hal, hal_id, id)
}

// Campus once two have answered. Ann's error is 30, and 0 after turning. Bo's is 40 either way.
pub data Room { id: Text, hal: TestClient, hal_id: Text, ann: TestClient, bo: TestClient }

pub fn Room.new() -> Room {
  (hal, hal_id, id) = open_campus()
  (ann, bo) = (player("Ann", id, [10, 100, 190]), player("Bo", id, [0, 120, 170]))
  Room { id, hal, hal_id, ann, bo }
}

// Campus once it's closed, and Ida, who is another host and played in it.
pub fn closed_campus() -> (Room, TestClient) {
  (room, (ida, _)) = (Room(), invited("Ida", :host))
  answer(ida, room.id, [0, 90, 185])
  close_round(room.hal, room.id)
  (room, ida)
}

// Campus once it's closed. Cy answered Gate alone, Zed was struck out, and Dee took her
// answer back.
pub fn first_group() -> Room {
  room = Room()
  _ = (player("Cy", room.id, [0]), player("Zed", room.id, [0, 90, 180]))
  _ = strike_out(room.hal, room.id, "Zed")
  withdraw(player("Dee", room.id, [0]), room.id)
  close_round(room.hal, room.id)
  room
}

// Opens the group after `first_group`, and returns its id once these have answered. Dee's error is
// 30, and 0 after turning. Eve's is 275 and 5, and Zed's 25 and 20.
pub fn second_group_plays(room: Room) -> Text {
  id = open_next_group(room.hal, room.id)
  answer(signed_in("Dee"), id, [350, 80, 170])
  _ = player("Eve", id, [90, 180, 275])
  answer(signed_in("Zed"), id, [0, 95, 200])
  id
}
