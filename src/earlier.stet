// Finds a chain of clues that puts an event before some year. Narrowing can't, among clues that
// conflict, but the walk that finds loops can, since it never goes around one.
part of loops

// Returns the positions of a chain's clues, if there is one.
pub fn chain_before(
  event_count: Size,
  clues: [Clue],
  event: Size,
  year: Int,
  edit effort: Effort,
) -> List<Size>? {
  // The walk goes against the edges, from the event to the calendar.
  calendar = event_count
  edges = edges_of(event_count, clues)
    .filter(edge => edge.to != calendar)
    .map(edge => Edge { ..edge, from: edge.to, to: edge.from })

  // It only goes on while its total is negative, so it starts lower than any chain can make up.
  var years = List.filled(event_count + 1, 0)
  years[event] = -1 - edges.sum(edge => max(edge.most, 0))
  edges_from = measured(edges, years)

  var walk = Walk(edges_from.size)
  walk.enter(event, 0)
  while walk.path.last() is some(visit) {
    invariant walk.path.size == 0 or walk.is_valid(edges_from)
    invariant walk.is_open(edges_from)

    if visit.node == calendar and visit.total - years[event] < year {
      return walk.trail.map(edge => edge.clue)
    }

    effort.spend(:follow_edge, 1)
    match edges_from[visit.node].get(visit.edges_tried) {
      some(edge) => if walk.follow(edge, proof_only(edges_from)) is some((closed, _)) {
        effort.spend(:retrace_edge, closed.size)
      }
      none => walk.leave(proof_only(edges_from))
    }
  }

  none
}
