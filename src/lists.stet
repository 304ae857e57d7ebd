// Keeps the first of each id, in order. A caller may send a great many, so this takes linear time.
pub fn without_repeats(ids: [Text]) -> List<Text> {
  claim every id in result { ids.has(id) }
  claim every id in ids { result.has(id) }
  claim result.is_empty() == ids.is_empty()
  claim every i in 0..result.size {
    every j in 0..i { result[j] != result[i] }
  }

  var kept = List<Text>(), seen = Set<Text>()
  for id in ids {
    invariant every it: Text { seen.has(it) == kept.has(it) }

    if seen.has(id) { continue }
    seen.add(id)
    kept.push(id)
  }

  kept
}

expect without_repeats(["b", "a", "b"]) == ["b", "a"]
