// Keeps the first of each id, in order.
pub fn without_repeats(ids: [Text]) -> List<Text> {
  var kept = List<Text>()
  for id in ids {
    if not kept.has(id) { kept.push(id) }
  }

  kept
}

expect without_repeats(["b", "a", "b"]) == ["b", "a"]
