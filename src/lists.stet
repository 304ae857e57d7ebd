// Keeps the first of each id, in order. A caller may send a great many, so this takes linear time.
pub fn without_repeats(ids: [Text]) -> List<Text> {
  claim every id in result { ids.has(id) }
  claim every id in ids { result.has(id) }
  claim result.is_empty() == ids.is_empty()
  claim every i in 0..result.size {
    every j in 0..i { result[j] != result[i] }
  }

  var kept = List<Text>(), seen = Set<Text>()
  for id in ids {
    invariant every it: Text { seen.has(it) == kept.has(it) }

    if seen.has(id) { continue }
    seen.add(id)
    kept.push(id)
  }

  kept
}

expect without_repeats(["b", "a", "b"]) == ["b", "a"]

// Those of `ids` that aren't among `others`, in order. This takes linear time too.
pub fn missing_from(ids: [Text], others: [Text]) -> List<Text> {
  claim every id: Text { result.has(id) == (ids.has(id) and not others.has(id)) }
  claim result.is_empty() == every id in ids { others.has(id) }

  present = Set.of(others)
  ids.filter(id => not present.has(id))
}

expect missing_from(["c", "b", "a"], ["b", "d"]) == ["c", "a"]

pub fn have_overlap(ids: [Text], others: [Text]) -> Bool {
  claim result == any id in ids { others.has(id) }

  present = Set.of(others)
  ids.any(id => present.has(id))
}
