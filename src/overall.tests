import test_tabs { css }
import server/scenarios { TestClient, becomes_true, wait }
import ./account { signed_in }
import ./actions { answer, close_round, delete_round, open_next_group, open_round, player, rename }
import ./campus { Room, first_group, second_group_plays }
import ./main { play }
import ./people { invited }
import ./plans
import ./rounds
import ./screens { spreadsheet_rows, table_rows }
import ./series

with scenarios

// Returns the room, and the id of its second group.
fn two_closed_groups() -> (Room, Text) {
  room = first_group()
  second_id = second_group_plays(room)
  close_round(room.hal, second_id)
  (room, second_id)
}

fn places_of(standing: Standing?) -> Text {
  standing.map(it => "{it.place} {it.turned_place}") else "unranked"
}

// Each person's name, group, overall place and overall place after turning.
fn overall_places(viewer: TestClient, id: Str) -> List<Text> {
  some(:everyone(shown)) = viewer.send(Server.overall.get(id)) else panic("they see everyone")
  shown.entries.map(it => "{it.entry.name} G{it.group} {places_of(it.standing)}").sorted()
}

fn group_places(viewer: TestClient, id: Str) -> List<Text> {
  shown = viewer.send(Server.rounds.get(id)).results else panic("it's closed")
  shown.entries.map(it => "{it.name} {places_of(it.standing)}")
}

fn gets_nothing(viewer: TestClient, id: Str) -> Bool {
  viewer.send(Server.overall.get(id)) is none and not viewer.send(Server.overall.is_offered(id))
}

const both_groups: List<Text> = [
  "Ann G1 2 1", "Bo G1 4 5", "Cy G1 unranked", "Dee G2 2 1", "Eve G2 5 3", "Zed G2 1 4",
]

test "the host and admins see everyone ranked together, and each group keeps its own places" {
  play(() => {
    (Room { id, hal, ann, .. }, second_id) = two_closed_groups()
    rename(ann, "Anna")
    for viewer in [copy hal, signed_in("admin")] {
      for round_id in [copy id, copy second_id] {
        expect viewer.send(Server.overall.is_offered(round_id))
        expect overall_places(viewer, round_id) == both_groups
      }
    }

    expect group_places(hal, id) == ["Ann 1 1", "Bo 2 2", "Cy unranked"]
    expect group_places(hal, second_id) == ["Dee 2 1", "Eve 3 2", "Zed 1 3"]
  })
}

test "a ranked contestant gets only their own places, and anyone else gets nothing" {
  play(() => {
    (Room { id, bo, .. }, second_id) = two_closed_groups()
    (zed, ida) = (signed_in("Zed"), invited("Ida", :host).0)
    expect bo.send(Server.overall.get(id))
      == some(:own(OwnPlaces { place: 4, turned_place: 5, ranked_count: 5 }))
    expect zed.send(Server.overall.get(second_id))
      == some(:own(OwnPlaces { place: 1, turned_place: 4, ranked_count: 5 }))
    expect gets_nothing(signed_in("Cy"), id)
    for (outsider, round_id) in [
      (bo, copy second_id),
      (zed, copy id),
      (copy ida, id),
      (ida, second_id),
    ] {
      expect outsider.send(Server.rounds.get(round_id)) fails e and e.kind is :forbidden
      expect outsider.send(Server.overall.get(round_id)) fails e and e.kind is :forbidden
      expect outsider.send(Server.overall.is_offered(round_id)) fails e and e.kind is :forbidden
    }
  })
}

test "drafts, open groups and rounds outside the series count for nothing" {
  play(() => {
    room = first_group()
    (id, hal, second_id) = (room.id, room.hal, second_group_plays(room))
    expect gets_nothing(hal, id) and gets_nothing(hal, second_id) and gets_nothing(room.ann, id)
    close_round(hal, second_id)

    twin_id = hal.send(Server.plans.create(hal.send(Server.plans.get(id))))
    open_round(hal, twin_id)
    answer(room.ann, twin_id, [0, 90, 180])
    close_round(hal, twin_id)
    third_id = hal.send(Server.series.run_again(id))
    expect overall_places(hal, id) == both_groups and gets_nothing(hal, third_id)
    open_round(hal, third_id)
    fay = player("Fay", third_id, [0, 90, 181])
    expect overall_places(hal, id) == both_groups
    expect gets_nothing(fay, third_id)
      and gets_nothing(hal, third_id)
      and gets_nothing(hal, twin_id)
  })
}

test "the overall places move as groups are deleted and closed" {
  play(() => {
    (Room { id, hal, .. }, second_id) = two_closed_groups()
    delete_round(hal, id)
    expect gets_nothing(hal, second_id) and gets_nothing(signed_in("Dee"), second_id)
    third_id = open_next_group(hal, second_id)
    _ = player("Fay", third_id, [0, 90, 181])
    close_round(hal, third_id)
    expect overall_places(hal, third_id) == ["Dee G2 3 1", "Eve G2 4 3", "Fay G3 1 2", "Zed G2 2 4"]
    expect group_places(hal, second_id) == ["Dee 2 1", "Eve 3 2", "Zed 1 3"]
  })
}

test "a host who is made a contestant still sees the overall results, but can't run a group again" {
  play(() => {
    (Room { id, hal, hal_id, .. }, second_id) = two_closed_groups()
    signed_in("admin").send(Server.people.set_role(hal_id, :contestant))
    for round_id in [id, second_id] {
      expect overall_places(hal, round_id) == both_groups
      expect hal.send(Server.series.run_again(round_id)) fails e and e.kind is :forbidden
    }
  })
}

test "someone who finishes unseen and is struck out isn't ranked overall, and may play next time"
    with test_tabs {
  play(() => {
    room = first_group()
    second_id = second_group_plays(room)
    tab = room.hal.open_tab("/rounds/{second_id}")
    tab.click("Close and show results")
    gus = player("Gus", second_id, [0, 90, 180])
    tab.click("Close it")
    expect tab.has_text(css("dialog"), "Gus has finished")
    tab.click("Leave it open")
    expect becomes_true(15s, () => tab.is_visible("Strike out Gus"))
    tab.click("Strike out Gus")
    tab.click("Close and show results")
    tab.click("Close it")
    expect overall_places(room.hal, second_id) == both_groups
    answer(gus, open_next_group(room.hal, second_id), [0])
  })
}

// ## Through the page

test "the host and admins read both overall rankings, the landmarks and the CSV file"
    with test_tabs {
  play(() => {
    (Room { id, hal, ann, .. }, second_id) = two_closed_groups()
    rename(ann, "Anna")
    tab = if each(false, true) {
      hal.open_tab("/rounds/{id}")
    } else {
      signed_in("admin").open_tab("/rounds/{second_id}")
    }

    tab.click("Overall results")
    expect table_rows(tab, "As pointed")
      == ["1 Zed 2 25°", "2 Ann 1 30°", "2 Dee 2 30°", "4 Bo 1 40°", "5 Eve 2 275°"]
    expect table_rows(tab, "After turning") == [
      "1 Ann 1 0° 10° left Well oriented",
      "1 Dee 2 0° 10° right Well oriented",
      "3 Eve 2 5° 90° left Turned around",
      "4 Zed 2 20° 5° left Well oriented",
      "5 Bo 1 40° 0° Well oriented",
    ]

    expect tab.is_visible("Not ranked, because they didn't finish: Cy (Group 1).")
    tab.click("Landmarks")
    expect tab.texts(css(".crowds p")) == [
      "At 0°, missed by 22° on average",
      "At 90°, missed by 29° on average",
      "At 180°, missed by 29° on average",
    ]

    expect tab.count(css("[aria-label='Guesses for Gate'] .vote")) == 5
    rows = spreadsheet_rows(tab)
    expect tab.downloads()[0].name == "Campus (all groups).csv" and rows.size == 1 + 16
    expect rows[0].ends_with(
      "|Place|Place after turning|Group|Overall place|Overall place after turning"
    )
    expect rows.filter(it => it.contains("|Gate|")) == [
      "1|Ann|Gate|0|10|10|-10|0|1|1|1|2|1",
      "2|Bo|Gate|0|0|0|0|0|2|2|1|4|5",
      "3|Cy|Gate|0|0|0|||||1||",
      "4|Dee|Gate|0|350|10|10|0|2|1|2|2|1",
      "5|Eve|Gate|0|90|90|-90|0|3|2|2|5|3",
      "6|Zed|Gate|0|0|0|-5|5|1|3|2|1|4",
    ]

    expect rows[16] == "6|Zed|Tower|180|200|20|-5|15|1|3|2|1|4"
    tab.click("Rankings")
    tab.click(css("table[aria-label='As pointed'] a", text: "Eve"))
    expect tab.texts(css("h1, .diagnosis h2")) == ["Campus (Group 2)", "Turned around"]
  })
}

test "a ranked contestant reads their two places, and is sent nobody from another group"
    with test_tabs {
  play(() => {
    (Room { id, bo, .. }, second_id) = two_closed_groups()
    tab = bo.open_tab("/rounds/{id}")
    tab.click("Overall results")
    expect tab.texts(css(".stats > div")) == ["As pointed 4th of 5", "After turning 5th of 5"]
    expect not tab.is_visible("Download as CSV")
    expect not ["Dee", "Eve", "Zed", second_id[..]].any(
      it => tab.received_text().contains("\"{it}\"")
    )

    zeds = signed_in("Zed").open_tab("/rounds/{second_id}/overall")
    expect zeds.texts(css(".stats > div")) == ["As pointed 1st of 5", "After turning 4th of 5"]
    cys = signed_in("Cy").open_tab("/rounds/{id}")
    wait(5s)
    expect not cys.is_visible("Overall results")
    cys.visit("/rounds/{id}/overall")
    expect cys.has_text(css(".empty"), "There are no overall results for you here.")
  })
}

test "the link comes with the second close, and the results go when a group is deleted"
    with test_tabs {
  play(() => {
    room = first_group()
    (second_id, tab) = (second_group_plays(room), room.hal.open_tab("/rounds/{room.id}"))
    wait(5s)
    expect not tab.is_visible("Overall results")
    close_round(room.hal, second_id)
    expect becomes_true(15s, () => tab.is_visible("Overall results"))
    tab.click("Overall results")
    delete_round(room.hal, second_id)
    expect becomes_true(15s, () => tab.has_text(css("main"), "There are no overall results"))
  })
}
