// Keeps the first of each id, in order.
pub fn without_repeats(ids: [Text]) -> List<Text> {
  claim every id in result { ids.has(id) }
  claim every id in ids { result.has(id) }
  claim result.is_empty() == ids.is_empty()

  var kept = List<Text>()
  for id in ids {
    if not kept.has(id) { kept.push(id) }
  }

  kept
}

expect without_repeats(["b", "a", "b"]) == ["b", "a"]
