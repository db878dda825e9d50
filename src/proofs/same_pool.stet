// For privacy.stet. The overall results depend only on the closed groups' contestants.
part of overall

// Whether that round adds the same to a series' overall results in both states.
pub spec fn counts_alike(a: State, b: State, series_id: Text, id: Text) -> Bool {
  a.is_closed_group_of(id, series_id) == b.is_closed_group_of(id, series_id)
    and if a.is_closed_group_of(id, series_id) {
      a.rounds.row(id)?.group() == b.rounds.row(id)?.group()
        and (every person_id: Text {
          a.kept_names.row((id, person_id)) == b.kept_names.row((id, person_id))
        })
        and every key: (Text, Text, Int) {
          key.0 != id
            or identical(
              if a.is_struck_out(id, key.1) { none } else { a.guesses.row(key) },
              if b.is_struck_out(id, key.1) { none } else { b.guesses.row(key) },
            )
        }
    }
}

pub proof fn same_pool(a: State, b: State, user: User, id: Text, series_id: Text) {
  require a.is_group_of(id, series_id), b.is_group_of(id, series_id)
  require every group_id: Text { counts_alike(a, b, series_id, group_id) }
  require if access.true_bearings(a, user, id) returns x
      and access.true_bearings(b, user, id) returns y {
    identical(x, y)
  }

  claim if pool(a, user, id) returns x and pool(b, user, id) returns y { identical(x, y) }

  if pool(a, user, id) returns _
      and pool(b, user, id) returns _
      and access.true_bearings(a, user, id) returns truths
      and a.closed_group_ids(series_id) returns x
      and b.closed_group_ids(series_id) returns y {
    prove every group_id: Text { x.has(group_id) == y.has(group_id) }

    same_members_sorted(x, y, (group_id, other) => group_id < other)
    prove every group_id in x { has_same_entries(a, b, user, group_id, truths) } by {
      same_entries(a, b, user, series_id, group_id, truths)
    }

    flat_map_same(
      x,
      it => group_entries(a, user, it, truths),
      y,
      it => group_entries(b, user, it, truths),
    )
  }
}

spec fn has_same_entries(a: State, b: State, user: User, id: Text, truths: [Bearing]) -> Bool {
  if group_entries(a, user, id, truths) returns x and group_entries(b, user, id, truths) returns y {
    identical(x, y)
  }
}

proof fn same_entries(
  a: State,
  b: State,
  user: User,
  series_id: Text,
  id: Text,
  truths: [Bearing],
) {
  require a.is_closed_group_of(id, series_id), counts_alike(a, b, series_id, id)
  claim has_same_entries(a, b, user, id, truths)

  if a.rounds.row(id) is some(first)
      and b.rounds.row(id) is some(second)
      and a.counted_keys(id, first) returns x
      and b.counted_keys(id, second) returns y {
    same_members_sorted(x, y, (key, other) => key < other)
    prove every person_id: Text {
      if not first.struck_out.has(person_id)
          and not second.struck_out.has(person_id)
          and unranked_entry(a, user, id, first, person_id, truths.size) returns one
          and unranked_entry(b, user, id, second, person_id, truths.size) returns other {
        identical(one, other)
      }
    }

    if a.contestant_ids(id, first) returns people {
      prove every person_id in people {
        not first.struck_out.has(person_id) and not second.struck_out.has(person_id)
      }
    }
  }
}
