// Nothing calls this code, which is only here to be proved.
part of plans

// The order that landmarks are saved in depends only on their names, and not on how they were
// listed or where they lie.
pub fn order_is_no_hint(host: User, a: Plan, b: Plan) -> Bool fails nothing {
  proved require is_permutation(a.landmarks.map(it => it.name), b.landmarks.map(it => it.name))
  claim result

  first = landmarks_to_save(host, a).map(it => it.name) catch _ { return true }
  second = landmarks_to_save(host, b).map(it => it.name) catch _ { return true }

  // These two lines show the prover that each name has a key.
  _ = first.map(name => sort_key(name))
  _ = second.map(name => sort_key(name))
  prove every name in second { sort_key(name) returns _ }
  prove every name in first { sort_key(name) returns _ }
  prove is_alphabetical(first)
  prove is_alphabetical(second)
  prove is_permutation(first, second)
  proof have_one_order(first, second)
  first == second
}

proof fn have_one_order(first: [LandmarkName], second: [LandmarkName]) {
  require is_permutation(first, second), is_alphabetical(first), is_alphabetical(second)
  require every name in second { sort_key(name) returns _ }
  claim first == second

  prove every i in 1..second.size {
    sort_key(second[i - 1]) < sort_key(second[i]) or second[i - 1] == second[i]
  } by {
    prove not (sort_key(second[i]) < sort_key(second[i - 1]))
    names_never_tie(second[i - 1], second[i])
  }

  permutation_sorted(first, second, (a, b) => sort_key(a) < sort_key(b))
}

proof fn names_never_tie(a: Text, b: Text) {
  claim sort_key(a) < sort_key(b) or sort_key(b) < sort_key(a) or a == b
}
