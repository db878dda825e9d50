// Why counting someone's answers tells whether they've finished.
import ../state { State }

// `keys` has all of that person's answers in the round, and may have other people's.
pub proof fn count_tells(
  db: State,
  id: Text,
  keys: [(Text, Text, Int)],
  person_id: Text,
  size: Int,
) {
  require db.is_valid(), db.rounds.row(id)?.landmarks.size == size
  require keys.all_distinct(key => key)
  require every key: (Text, Text, Int) {
    if key.1 == person_id {
      keys.has(key) == (key.0 == id and db.guesses.row(key) is not none)
    }
  }

  claim (keys.count(it => it.1 == person_id) == size) == db.has_finished(id, person_id)

  own = keys.filter(it => it.1 == person_id)
  filter_is(keys, it => it.1 == person_id)
  prove own.all_distinct(key => key)
  prove every key in own {
    key.0 == id and key.1 == person_id and db.guesses.row(key) is not none and 0 <= key.2 < size
  }

  pigeonhole_in_range(own, key => key.2, 0, size)
  if db.has_finished(id, person_id) {
    prove every position in 0..size { own.map(key => key.2).has(position) } by {
      prove db.saved_answer(id, person_id, position) is not none
      prove keys.has((id, person_id, position))
      prove own.has((id, person_id, position))
    }

    pigeonhole(range_list(0, size), position => position, own.map(key => key.2))
  }
}
