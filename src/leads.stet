// Finds the clues that are in every loop, without listing the loops, which may be far too many.
part of loops

// Returns those of the suspects without which the rest of `among` add up.
pub fn leads(event_count: Size, clues: [Clue], among: [Size], suspects: [Size]) -> List<Size> {
  wanted = Set.of(among)
  edges = edges_of(event_count, clues).filter(edge => wanted.has(edge.clue))

  // The years carry over from one suspect to the next, so each only has a few edges to fit.
  var fit = Fit(event_count), waiting = copy edges, found = List<Size>()
  for suspect in suspects {
    own = edges.filter(edge => edge.clue == suspect)
    for edge in own { fit.kept[edge.from].retain(other => other.clue != suspect) }
    waiting.retain(edge => edge.clue != suspect)
    while waiting.last() is some(edge) and fit.keep(edge) { _ = waiting.pop() }
    if waiting.is_empty() { found.push(suspect) }
    waiting += own
  }

  found
}
