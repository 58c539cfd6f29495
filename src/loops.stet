// Finds the loops of clues that don't add up. These are the simple negative cycles of a graph whose
// nodes are the events, with one more for the calendar.
part earlier, leads, leads_proof, loops_proof, overruling, overruling_proof, walk_proof

import ./clue {
  Clue, Life, Selection, agree_without, allow_without, are_true_of, are_within, is_true_of,
}
import ./effort { Effort }
import ./meaning {
  agrees_with_records, are_at_odds, others_agree, others_are_true, records_agree, records_hold,
  refute,
}
import ./span { End }

// The year of `to` is at most `most` after the year of `from`.
data Edge { from: Size, to: Size, most: Int, clue: Size }

fn edges_of(event_count: Size, clues: [Clue]) -> List<Edge> {
  claim are_edges_of(result, clues, event_count)

  var edges = List<Edge>()
  for at, clue in clues { edges += edges_for(event_count, clue, at) }
  edges
}

fn edges_for(event_count: Size, clue: Clue, at: Size) -> List<Edge> {
  claim are_edges_for(result, clue, at, event_count)

  var edges = List<Edge>()
  anchor = clue.anchor else event_count
  if clue.gap.last is some(most) {
    edges.push(Edge { from: anchor, to: clue.event, most, clue: at })
  }

  if clue.gap.first is some(least) {
    edges.push(Edge { from: clue.event, to: anchor, most: -least, clue: at })
  }

  edges
}

// Returns a year for each node. They fit all of the clues if those agree, and otherwise most.
pub fn rough_years(event_count: Size, clues: [Clue]) -> List<Int> {
  claim result.size == event_count + 1

  var fit = Fit(event_count)
  for edge in edges_of(event_count, clues) { _ = fit.keep(edge) }
  fit.years
}

// A year for each node, and the edges from each node that those years have been made to fit.
pub type Fit { years: List<Int>, kept: List<List<Edge>> }
  claim Years { of: @years }.fit_all(@kept)

fn Fit.new(event_count: Size) -> Fit {
  Fit { years: List.filled(event_count + 1, 0), kept: List.filled(event_count + 1, List<Edge>()) }
}

// A node's new year, and the edge that forced it.
data Move { year: Int, cause: Edge }

type Moves = Map<Size, Move>

type Outcome = kept | blocked(Moves)

// Changes nothing if no years fit this edge as well.
fn Fit.keep(edit self, edge: Edge) -> Outcome {
  claim every other: Edge {
    @has(other) == ((old self).has(other) or (result is :kept and other == edge))
  }

  claim result is :kept or every years: Years { not (years.fit_all(@kept) and years.fit(edge)) }
  claim if result is :blocked(found) {
    found.has(edge.from) and are_caused(found, edge, @kept, @years)
  }

  moves = moves_to_fit(edge, @kept, @years)
  if moves.has(edge.from) { return :blocked(moves) }
  for node, move in moves { @years[node] = move.year }
  @kept[edge.from].push(edge)
  :kept
}

// Returns the years that have to be earlier for one more edge to hold. If it can't, they stop on
// getting back to that edge's own start.
fn moves_to_fit(added: Edge, kept: [List<Edge>], years: [Int]) -> Moves {
  proved require Years { of: years }.fit_all(kept)
  claim if not result.has(added.from) {
    every edge: Edge {
      if edge == added or is_kept(edge, kept) {
        moved(edge.to, result, years) <= moved(edge.from, result, years) + edge.most
      }
    }
  } else {
    every other: Years { not (other.fit_all(kept) and other.fit(added)) }
  }

  claim are_caused(result, added, kept, years)

  var moves = Moves(), waiting = Deque<Edge>()
  waiting.push_back(added)
  while waiting.pop_front() is some(edge) {
    invariant not moves.has(added.from) and are_caused(moves, added, kept, years)
    invariant every next in waiting {
      next == added or (is_kept(next, kept) and moves.has(next.from))
    }

    invariant every next: Edge {
      if next == added or is_kept(next, kept) {
        waiting.has(next)
          or moved(next.to, moves, years) <= moved(next.from, moves, years) + next.most
      }
    }

    // Each move is forced, counting from the start of the added edge.
    invariant every other: Years {
      if other.fit_all(kept) and other.fit(added) {
        every node, move in moves {
          other.at(node) - other.at(added.from) <= move.year - Years { of: years }.at(added.from)
        }
      }
    }

    latest = (moves.get(edge.from)?.year else years[edge.from]) + edge.most
    if (moves.get(edge.to)?.year else years[edge.to]) <= latest { continue }
    moves[edge.to] = Move { year: latest, cause: edge }
    if edge.to == added.from { return moves }
    spec before = waiting
    for done, next in kept[edge.to] {
      invariant every other: Edge {
        waiting.has(other) == (before.has(other) or kept[edge.to][..done].has(other))
      }

      waiting.push_back(next)
    }
  }

  moves
}

// The positions of each loop's clues, in order, and how many years it misses by.
pub type Loops = Map<List<Size>, Int>

// Adds every loop to `found`. If the effort runs out, that has the ones that were reached.
pub fn find(event_count: Size, clues: [Clue], edit found: Loops, edit effort: Effort) {
  proved require found.size == 0 and are_within(clues, event_count)

  // A loop's clues can't all be true.
  claim every members, _ in found { are_at_odds(members, clues, event_count) }

  // None is missed, since any clues that have no whole loop among them agree.
  claim if succeeds {
    every selection: Selection {
      if breaks_all(selection.left_out, found) {
        agree_without(clues, selection.left_out, event_count)
      }
    }
  }

  // Measuring each edge against the rough years leaves every loop's total as it was, and makes all
  // but a few edges positive or zero.
  years = rough_years(event_count, clues)
  edges_from = measured(edges_of(event_count, clues), years)
  spec base = Years { of: years }
  proof is_graph_for_clues(edges_from, edges_of(event_count, clues), base, clues)
  prove every members: List<Size> {
    if is_loop(members, edges_from) { are_at_odds(members, clues, event_count) }
  } by {
    loop_is_at_odds(members, edges_from, base, clues)
  }

  // A negative loop has a node from which its running total is negative all the way around.
  for start, edges in edges_from {
    invariant are_loops(found, edges_from)
    invariant every cycle: Route {
      if is_falling_cycle(cycle.edges, edges_from) and cycle.edges[0].from < start {
        has_loop_on(found, cycle.edges)
      }
    }

    prove every cycle: Route {
      if is_falling_cycle(cycle.edges, edges_from) {
        total_of(cycle.edges[..1]) < 0 and cycle.edges[0].most < 0
      }
    }

    if edges.any(edge => edge.most < 0) { walk_from(start, edges_from, edit found, edit effort) }
  }

  prove every selection: Selection {
    if breaks_all(selection.left_out, found) {
      agree_without(clues, selection.left_out, event_count)
    }
  } by {
    prove has_no_falling_cycle(edges_from, selection.left_out)
    the_rest_agree(edges_from, selection.left_out, base, clues)
  }
}

// Returns the edges from each node, less the gap that `years` has between their ends.
fn measured(edges: [Edge], years: [Int]) -> List<List<Edge>> {
  claim result.size == years.size
    and is_graph(result)
    and is_measured(result, edges, Years { of: years })

  var edges_from = List.filled(years.size, List<Edge>())
  for edge in edges {
    edges_from[edge.from].push(Edge { ..edge, most: edge.most + years[edge.from] - years[edge.to] })
  }

  edges_from
}

// A node on the path of a depth-first walk.
data Visit {
  node: Size,
  total: Int,
  edges_tried: Size = 0,
  undo_size: Size,
  // The earliest place in the path that a loop has led back to from here, or else this visit's own.
  loops_back_to: Size,
  totals_before: ProofOnly<List<Int>>,
}

type Walk {
  path: List<Visit> = [],
  // The edges between the path's nodes.
  trail: List<Edge> = [],
  place_in_path: List<Size?>,
  // A node is only worth visiting with a running total that's lower than this.
  total_to_beat: List<Int>,
  undo: List<(Size, Int)> = [],
}

fn Walk.new(node_count: Size) -> Walk {
  Walk { place_in_path: List.filled(node_count, none), total_to_beat: List.filled(node_count, 0) }
}

fn Walk.enter(edit self, node: Size, total: Int) {
  @place_in_path[node] = @path.size
  @path.push(Visit {
    node,
    total,
    undo_size: @undo.size,
    loops_back_to: @path.size,
    totals_before: proof_only(@total_to_beat),
  })

  @undo.push((node, replace(edit @total_to_beat[node], total)))
}

// A visit leaves its totals behind, so that a dead end is only explored once. But if a loop led
// back to an earlier node of the path, it takes them back, since another way here may be another
// loop. A loop that's wholly beyond the visit is the same whichever way it's reached.
fn Walk.leave(edit self, graph: ProofOnly<[List<Edge>]>) {
  proved require is_graph(graph) and @is_valid(graph) and @is_open(graph) and @path.size > 0
  proved require @path[@path.size - 1].edges_tried >= graph[@path[@path.size - 1].node].size
  claim @path.size == 0 or @is_valid(graph)
  claim @is_open(graph)
  claim every cycle: Route {
    if (old self).is_heading_for(cycle, graph) { @is_heading_for(cycle, graph) }
  }

  visit = @path.pop() else panic("the walk has ended")
  _ = @trail.pop()
  @place_in_path[visit.node] = none
  if visit.loops_back_to < @path.size { rewind(edit @total_to_beat, edit @undo, visit.undo_size) }
  if edit @path.last() is some(previous) {
    previous.loops_back_to = min(previous.loops_back_to, visit.loops_back_to)
  }

  prove every cycle: Route {
    if @path.size > 0 and is_sought(cycle.edges, @path[0].node, graph) {
      @is_open_to(cycle.edges, graph)
    }
  } by {
    leaving_stays_open(old self, self, cycle.edges, graph)
  }
}

fn rewind(edit totals: [Int], edit undo: List<(Size, Int)>, size: Size) {
  claim undo.size == min(size, old undo.size)
  claim every earlier in 0..=size {
    rewound(totals, undo, earlier) == rewound(old totals, old undo, earlier)
  }

  while undo.size > size and undo.pop() is some((node, total)) { totals[node] = total }
}

// Tries the next edge from the end of the path, and returns any loop that it closes, with how many
// years that misses by.
fn Walk.follow(edit self, edge: Edge, graph: ProofOnly<[List<Edge>]>) -> (List<Size>, Int)? {
  proved require is_graph(graph) and @is_valid(graph) and @is_open(graph) and @path.size > 0
  proved require graph[@path[@path.size - 1].node].get(@path[@path.size - 1].edges_tried) == edge
  claim @is_valid(graph) and @is_open(graph)
  claim if result is some((clues, _)) { is_loop(clues, graph) }
  claim every cycle: Route {
    if is_falling_cycle(cycle.edges, graph) and (old self).is_heading_for(cycle, graph) {
      @is_heading_for(cycle, graph) or (result is some((clues, _)) and are_on(clues, cycle.edges))
    }
  }

  top = @path.size - 1
  total = @path[top].total + edge.most
  shortfall = @total_to_beat[edge.to] - total
  prove every cycle: Route {
    if is_falling_cycle(cycle.edges, graph)
        and cycle.edges.get(top) == edge
        and cycle.edges[..top] == @trail
        and cycle.edges[0].from == @path[0].node {
      shortfall > 0
        and @place_in_path[edge.to] == if top + 1 == cycle.edges.size { some(0) } else { none }
    }
  } by {
    cycle_is_followed(self, cycle.edges, graph)
  }

  spec before = self
  @path[top].edges_tried += 1
  if shortfall <= 0 {
    prove every cycle: Route {
      if before.is_open_to(cycle.edges, graph) { @is_open_to(cycle.edges, graph) }
    } by {
      turning_back_stays_open(before, self, edge, cycle.edges, graph)
    }

    return none
  }

  if @place_in_path[edge.to] is some(place) {
    @path[top].loops_back_to = min(@path[top].loops_back_to, place)
    clues = (@trail[place..].map(step => step.clue) + [edge.clue]).sorted()
    prove is_loop(clues, graph) by { closes_loop(before, edge, place, clues, graph) }

    return (clues, shortfall)
  }

  @trail.push(edge)
  @enter(edge.to, total)
  prove every size in 0..=before.undo.size {
    rewound(@total_to_beat, @undo, size) == rewound(before.total_to_beat, before.undo, size)
  }

  prove every cycle: Route {
    if before.is_open_to(cycle.edges, graph) { @is_open_to(cycle.edges, graph) }
  } by {
    entering_stays_open(before, self, cycle.edges, graph)
  }

  none
}

fn walk_from(start: Size, edges_from: [List<Edge>], edit found: Loops, edit effort: Effort) {
  proved require is_graph(edges_from) and are_loops(found, edges_from)
  claim are_loops(found, edges_from)
  claim every clues, _ in old found { found.has(clues) }
  claim if succeeds {
    every cycle: Route {
      if is_falling_cycle(cycle.edges, edges_from) and cycle.edges[0].from == start {
        has_loop_on(found, cycle.edges)
      }
    }
  }

  var walk = Walk(edges_from.size)
  walk.enter(start, 0)
  while walk.path.last() is some(visit) {
    invariant walk.path.size == 0 or walk.is_valid(edges_from)
    invariant walk.is_open(edges_from)
    invariant every cycle: Route {
      if is_falling_cycle(cycle.edges, edges_from) and cycle.edges[0].from == start {
        has_loop_on(found, cycle.edges) or walk.is_heading_for(cycle, edges_from)
      }
    }

    effort.spend(:try_edge, 1)
    edge = edges_from[visit.node].get(visit.edges_tried) else {
      walk.leave(proof_only(edges_from))
      continue
    }

    (clues, shortfall) = walk.follow(edge, proof_only(edges_from)) else continue
    found[clues] = shortfall
    effort.spend(:close_loop, clues.size)
  }
}
