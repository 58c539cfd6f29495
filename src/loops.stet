// Finds the loops of clues that don't add up. These are the simple negative cycles of a graph whose
// nodes are the events, with one more for the calendar.
import ./clue { Clue }
import ./effort { Effort }

// The year of `to` is at most `most` after the year of `from`.
data Edge { from: Size, to: Size, most: Int, clue: Size }

fn edges_of(event_count: Size, clues: [Clue]) -> List<Edge> {
  var edges = List<Edge>()
  for at, clue in clues {
    anchor = clue.anchor else event_count
    if clue.gap.last is some(most) {
      edges.push(Edge { from: anchor, to: clue.event, most, clue: at })
    }

    if clue.gap.first is some(least) {
      edges.push(Edge { from: clue.event, to: anchor, most: -least, clue: at })
    }
  }

  edges
}

// Returns a year for each node. They fit all of the clues if those agree, and otherwise most.
pub fn rough_years(event_count: Size, clues: [Clue]) -> List<Int> {
  var years = List.filled(event_count + 1, 0)
  var kept = List.filled(event_count + 1, List<Edge>())
  for edge in edges_of(event_count, clues) {
    moves = moves_to_fit(edge, kept, years) else continue
    for node, year in moves { years[node] = year }
    kept[edge.from].push(edge)
  }

  years
}

// Returns the years that have to be earlier for one more edge to hold, or none if it can't.
fn moves_to_fit(added: Edge, kept: [List<Edge>], years: [Int]) -> Map<Size, Int>? {
  var moves = Map<Size, Int>(), waiting = Deque<Edge>()
  waiting.push_back(added)
  while waiting.pop_front() is some(edge) {
    latest = (moves.get(edge.from) else years[edge.from]) + edge.most
    if (moves.get(edge.to) else years[edge.to]) <= latest { continue }
    if edge.to == added.from { return none }
    moves[edge.to] = latest
    for next in kept[edge.to] { waiting.push_back(next) }
  }

  moves
}

// The positions of each loop's clues, in order, and how many years it misses by.
pub type Loops = Map<List<Size>, Int>

// Adds every loop to `found`. If the effort runs out, that has the ones that were reached.
pub fn find(event_count: Size, clues: [Clue], edit found: Loops, edit effort: Effort) {
  // Measuring each edge against the rough years leaves every loop's total as it was, and makes all
  // but a few edges positive or zero.
  years = rough_years(event_count, clues)
  var edges_from = List.filled(years.size, List<Edge>())
  for edge in edges_of(event_count, clues) {
    edges_from[edge.from].push(Edge { ..edge, most: edge.most + years[edge.from] - years[edge.to] })
  }

  // A negative loop has a node from which its running total is negative all the way around.
  for start, edges in edges_from {
    if edges.any(edge => edge.most < 0) { walk_from(start, edges_from, edit found, edit effort) }
  }
}

// A node on the path of a depth-first walk.
data Visit { node: Size, edges_tried: Size = 0, undo_size: Size, has_met_loop: Bool = false }

type Walk {
  path: List<Visit> = [],
  place_in_path: List<Size?>,
  // A node is only worth visiting with a running total that's lower than this.
  total_to_beat: List<Int>,
  undo: List<(Size, Int)> = [],
}

fn Walk.enter(edit self, node: Size, total: Int) {
  @place_in_path[node] = @path.size
  @path.push(Visit { node, undo_size: @undo.size })
  @undo.push((node, replace(edit @total_to_beat[node], total)))
}

// A visit that met no loop leaves its totals behind, so that a dead end is only explored once. One
// that met a loop takes them back, since another way to the same nodes may be another loop.
fn Walk.leave(edit self) {
  visit = @path.pop() else panic("the walk has ended")
  @place_in_path[visit.node] = none
  if not visit.has_met_loop { return }
  for (node, total) in @undo.split_off(visit.undo_size).reversed() { @total_to_beat[node] = total }
  if edit @path.last() is some(previous) { previous.has_met_loop = true }
}

fn walk_from(start: Size, edges_from: [List<Edge>], edit found: Loops, edit effort: Effort) {
  var walk = Walk {
    place_in_path: List.filled(edges_from.size, none),
    total_to_beat: List.filled(edges_from.size, 0),
  }

  walk.enter(start, 0)
  while edit walk.path.last() is some(visit) {
    effort.spend(1)
    edge = edges_from[visit.node].get(visit.edges_tried) else {
      walk.leave()
      continue
    }

    visit.edges_tried += 1
    total = walk.total_to_beat[edge.from] + edge.most
    shortfall = walk.total_to_beat[edge.to] - total
    if shortfall <= 0 { continue }
    if walk.place_in_path[edge.to] is some(place) {
      visit.has_met_loop = true
      clues = walk.path[place..].map(step => edges_from[step.node][step.edges_tried - 1].clue)
      found[clues.sorted()] = shortfall
      effort.spend(clues.size)
    } else {
      walk.enter(edge.to, total)
    }
  }
}
