// Why a walk finds only real loops, and misses no cycle whose running total stays negative.
part of loops

spec fn is_graph(graph: [List<Edge>]) -> Bool {
  every node, edges in graph {
    every edge in edges { edge.from == node and edge.to < graph.size }
  }
}

spec fn is_in(edge: Edge, graph: [List<Edge>]) -> Bool {
  edge.from < graph.size and edge.to < graph.size and graph[edge.from].has(edge)
}

spec data Route { edges: List<Edge> }

spec fn total_of(edges: [Edge]) -> Int { edges.sum(edge => edge.most) }

// Whether the edges join up, and no two leave the same node.
spec fn is_route(edges: [Edge], graph: [List<Edge>]) -> Bool {
  (every edge in edges { is_in(edge, graph) })
    and (every at in 1..edges.size { edges[at - 1].to == edges[at].from })
    and edges.all_distinct(edge => edge.from)
}

spec fn is_cycle(edges: [Edge], graph: [List<Edge>]) -> Bool {
  edges.size > 0 and is_route(edges, graph) and edges[edges.size - 1].to == edges[0].from
}

spec fn is_falling_cycle(edges: [Edge], graph: [List<Edge>]) -> Bool {
  is_cycle(edges, graph) and every count in 1..=edges.size { total_of(edges[..count]) < 0 }
}

spec fn are_on(clues: [Size], edges: [Edge]) -> Bool {
  every clue in clues {
    any edge in edges { edge.clue == clue }
  }
}

spec fn has_loop_on(found: Loops, edges: [Edge]) -> Bool {
  any clues, _ in found { are_on(clues, edges) }
}

// A year for each node.
spec data Years { of: List<Int> }

spec fn Years.at(self, node: Int) -> Int { @of.get(node) else 0 }

spec fn Years.fit(self, edge: Edge) -> Bool { @at(edge.to) <= @at(edge.from) + edge.most }

// Whether any years would break an edge of one of these clues.
spec fn is_loop(clues: [Size], graph: [List<Edge>]) -> Bool {
  (every clue in clues {
    any edges in graph {
      any edge in edges { edge.clue == clue }
    }
  })
    and every years: Years {
      any edges in graph {
        any edge in edges { clues.has(edge.clue) and not years.fit(edge) }
      }
    }
}

spec fn are_loops(found: Loops, graph: [List<Edge>]) -> Bool {
  every clues, _ in found { is_loop(clues, graph) }
}

spec fn rewound(totals: [Int], undo: [(Size, Int)], size: Int) -> [Int] {
  decreases undo.size

  if undo.size <= max(size, 0) { return totals }
  (node, total) = undo[undo.size - 1]
  earlier = if node < totals.size { totals.with_item_at(node, total) } else { totals }
  rewound(earlier, undo[..undo.size - 1], size)
}

// The totals that the visit at this depth would go on with, if the ones after it were taken back.
spec fn Walk.totals_at(self, depth: Int) -> [Int] {
  if @path.get(depth + 1) is some(next) { next.totals_before } else { @total_to_beat }
}

spec fn Walk.has_valid_path(self, graph: [List<Edge>]) -> Bool {
  @path.size == @trail.size + 1
    and @path[0].total == 0
    and @place_in_path.size == graph.size
    and (every depth, visit in @path {
      visit.node < graph.size and @place_in_path[visit.node] == depth and visit.total <= 0
    })
    and (every node, place in @place_in_path {
      if place is some(depth) { depth < @path.size and @path[depth].node == node }
    })
    and every depth, edge in @trail {
      graph[@path[depth].node].get(@path[depth].edges_tried - 1) == edge
        and edge.from == @path[depth].node
        and edge.to == @path[depth + 1].node
        and @path[depth + 1].total == @path[depth].total + edge.most
    }
}

spec fn Walk.has_valid_totals(self, depth: Int, totals: [Int], graph: [List<Edge>]) -> Bool {
  visit = @path.get(depth) else return false
  totals.size == graph.size
    and visit.totals_before.size == totals.size
    and (every total in totals { total <= 0 })
    and (every at, earlier in @path { at > depth or totals.get(earlier.node) == earlier.total })
}

spec fn Walk.has_valid_undo(self) -> Bool {
  every depth, visit in @path {
    visit.undo_size <= @undo.size
      and rewound(@total_to_beat, @undo, visit.undo_size) == visit.totals_before
      and every earlier in 0..depth { @path[earlier].undo_size <= visit.undo_size }
  }
}

spec fn Walk.is_valid(self, graph: [List<Edge>]) -> Bool {
  @has_valid_path(graph)
    and @has_valid_undo()
    and every depth in 0..@path.size { @has_valid_totals(depth, @totals_at(depth), graph) }
}

// Whether the path starts as the cycle does, and has yet to try the cycle's next edge.
spec fn Walk.is_heading_for(self, cycle: Route, graph: [List<Edge>]) -> Bool {
  any depth, visit in @path {
    depth < cycle.edges.size
      and depth <= @trail.size
      and visit.node < graph.size
      and cycle.edges[0].from == @path[0].node
      and (every at in 0..depth { cycle.edges[at] == @trail[at] })
      and any at in visit.edges_tried..graph[visit.node].size {
        graph[visit.node][at] == cycle.edges[depth]
      }
  }
}

proof fn totals_add_up(walk: Walk, depth: Int, graph: [List<Edge>]) {
  require walk.has_valid_path(graph), 0 <= depth < walk.path.size
  claim walk.path[depth].total == total_of(walk.trail[..depth])

  if depth > 0 { totals_add_up(walk, depth - 1, graph) }
}

// The cycle's running total, after the edge at this position.
spec fn total_after(cycle: [Edge], at: Int) -> Int {
  total_of(cycle[..(at + 1).clamp(0, cycle.size)])
}

// Whether the cycle, from the edge at `at` on, runs into the path as far as `depth`: either with no
// lower a total than the path had there, or at a place from `loops_back_to` on.
spec fn runs_into(path: [Visit], depth: Int, loops_back_to: Int, cycle: [Edge], at: Int) -> Bool {
  any later, edge in cycle {
    later >= at and any place, visit in path {
      place <= depth
        and visit.node == edge.to
        and (visit.total <= total_after(cycle, later) or place >= loops_back_to)
    }
  }
}

// Whether the totals only stop the cycle where it would go on to run into the path anyway.
spec fn stops_fairly(totals: [Int], path: [Visit], depth: Int, cycle: [Edge]) -> Bool {
  every at, edge in cycle {
    if totals.get(edge.to) is some(total) and total <= total_after(cycle, at) {
      runs_into(path, depth, depth + 1, cycle, at)
    }
  }
}

// Whether the cycle runs into the path after any edge of it that this visit has finished with.
spec fn accounts_for_tries(path: [Visit], depth: Int, cycle: [Edge], graph: [List<Edge>]) -> Bool {
  visit = path.get(depth) else return false
  edges = graph.get(visit.node) else return false
  finished = if depth + 1 < path.size { visit.edges_tried - 1 } else { visit.edges_tried }
  every at, edge in cycle {
    every tried, other in edges {
      if tried < finished and other == edge and visit.total + edge.most <= total_after(cycle, at) {
        runs_into(path, depth, visit.loops_back_to, cycle, at)
      }
    }
  }
}

// Whether nothing that the walk has left behind would turn it away from the cycle.
spec fn Walk.is_open_to(self, cycle: [Edge], graph: [List<Edge>]) -> Bool {
  every depth in 0..@path.size {
    stops_fairly(@totals_at(depth), @path, depth, cycle)
      and accounts_for_tries(@path, depth, cycle, graph)
  }
}

spec fn is_sought(cycle: [Edge], start: Int, graph: [List<Edge>]) -> Bool {
  is_falling_cycle(cycle, graph) and cycle[0].from == start
}

spec fn Walk.is_open(self, graph: [List<Edge>]) -> Bool {
  every cycle: Route {
    if @path.size > 0 and is_sought(cycle.edges, @path[0].node, graph) {
      @is_open_to(cycle.edges, graph)
    }
  }
}

// Whether two paths have the same visits, as far as `count` of them.
spec fn are_alike(a: [Visit], b: [Visit], count: Int) -> Bool {
  count <= a.size and count <= b.size and every place, visit in a {
    place >= count
      or (visit.node == b[place].node
        and visit.total == b[place].total
        and visit.totals_before == b[place].totals_before
        and (place == count - 1
          or (visit.edges_tried == b[place].edges_tried
            and visit.loops_back_to == b[place].loops_back_to)))
  }
}

proof fn still_runs_into(a: [Visit], b: [Visit], count: Int, depth: Int, cycle: [Edge]) {
  require are_alike(a, b, count), depth < count
  claim every at in 0..cycle.size {
    every back: Int {
      if runs_into(a, depth, back, cycle, at) { runs_into(b, depth, back, cycle, at) }
    }
  }
}

// A step at the end of the path changes nothing for the visits before it.
proof fn stays_open_below(
  before: Walk,
  after: Walk,
  count: Int,
  depth: Int,
  cycle: [Edge],
  graph: [List<Edge>],
) {
  require are_alike(before.path, after.path, count), 0 <= depth < count - 1
  require before.is_open_to(cycle, graph)
  claim stops_fairly(after.totals_at(depth), after.path, depth, cycle)
  claim accounts_for_tries(after.path, depth, cycle, graph)

  still_runs_into(before.path, after.path, count, depth, cycle)
}

// The edge was no gain, or closed a loop.
proof fn turning_back_stays_open(
  before: Walk,
  after: Walk,
  edge: Edge,
  cycle: [Edge],
  graph: [List<Edge>],
) {
  spec top = before.trail.size

  require before.is_valid(graph), before.is_open_to(cycle, graph), edge.to < graph.size
  require graph[before.path[top].node].get(before.path[top].edges_tried) == edge
  require after.path.size == top + 1, are_alike(before.path, after.path, top + 1)
  require after.total_to_beat == before.total_to_beat
  require after.path[top].edges_tried == before.path[top].edges_tried + 1
  require after.path[top].loops_back_to <= before.path[top].loops_back_to
  require before.total_to_beat[edge.to] <= before.path[top].total + edge.most
    or (before.place_in_path[edge.to] is some(place) and after.path[top].loops_back_to <= place)

  claim after.is_open_to(cycle, graph)

  still_runs_into(before.path, after.path, top + 1, top, cycle)

  prove every depth in 0..top {
    stops_fairly(after.totals_at(depth), after.path, depth, cycle)
      and accounts_for_tries(after.path, depth, cycle, graph)
  } by {
    stays_open_below(before, after, top + 1, depth, cycle, graph)
  }
}

proof fn entering_stays_open(before: Walk, after: Walk, cycle: [Edge], graph: [List<Edge>]) {
  spec top = before.trail.size

  require before.is_valid(graph), before.is_open_to(cycle, graph)
  require after.path.size == top + 2, are_alike(before.path, after.path, top + 1)
  require after.path[top].edges_tried == before.path[top].edges_tried + 1
  require after.path[top].loops_back_to == before.path[top].loops_back_to
  require after.path[top + 1].node < graph.size, after.path[top + 1].edges_tried == 0
  require after.path[top + 1].totals_before == before.total_to_beat
  require after.total_to_beat
    == before.total_to_beat.with_item_at(after.path[top + 1].node, after.path[top + 1].total)

  claim after.is_open_to(cycle, graph)

  still_runs_into(before.path, after.path, top + 1, top, cycle)
  prove every depth in 0..top {
    stops_fairly(after.totals_at(depth), after.path, depth, cycle)
      and accounts_for_tries(after.path, depth, cycle, graph)
  } by {
    stays_open_below(before, after, top + 1, depth, cycle, graph)
  }
}

// A cycle that comes to a finished visit goes on by an edge that it tried, and never comes back.
proof fn runs_on_past(walk: Walk, cycle: [Edge], at: Int, graph: [List<Edge>]) {
  spec top = walk.trail.size

  require walk.has_valid_path(graph), top > 0, is_sought(cycle, walk.path[0].node, graph)
  require accounts_for_tries(walk.path, top, cycle, graph)
  require walk.path[top].edges_tried >= graph[walk.path[top].node].size
  require 0 <= at < cycle.size, cycle[at].to == walk.path[top].node
  require walk.path[top].total <= total_after(cycle, at)

  claim runs_into(walk.path, top - 1, walk.path[top].loops_back_to, cycle, at)

  prove walk.path[top].node != walk.path[0].node
  prove cycle[at + 1].from == walk.path[top].node
  prove graph[walk.path[top].node].has(cycle[at + 1])
  prove every later in at + 1..cycle.size { cycle[later].to != walk.path[top].node } by {
    prove later + 1 == cycle.size or cycle[later].to == cycle[later + 1].from
  }
}

proof fn leaving_stays_open(before: Walk, after: Walk, cycle: [Edge], graph: [List<Edge>]) {
  spec top = before.trail.size

  require before.is_valid(graph), top > 0, is_sought(cycle, before.path[0].node, graph)
  require before.is_open_to(cycle, graph)
  require before.path[top].edges_tried >= graph[before.path[top].node].size
  require after.path.size == top, are_alike(before.path, after.path, top)
  require after.path[top - 1].edges_tried == before.path[top - 1].edges_tried
  require after.path[top - 1].loops_back_to
    == min(before.path[top - 1].loops_back_to, before.path[top].loops_back_to)
  require after.total_to_beat
    == if before.path[top].loops_back_to < top {
      before.path[top].totals_before
    } else {
      before.total_to_beat
    }

  claim after.is_open_to(cycle, graph)

  spec left = before.path[top]
  still_runs_into(before.path, after.path, top, top - 1, cycle)
  prove every at, edge in cycle {
    if edge.to == left.node and left.total <= total_after(cycle, at) {
      runs_into(before.path, top - 1, left.loops_back_to, cycle, at)
    }
  } by {
    runs_on_past(before, cycle, at, graph)
  }

  prove every at in 0..cycle.size {
    if left.loops_back_to >= top and runs_into(before.path, top, top + 1, cycle, at) {
      runs_into(before.path, top - 1, top, cycle, at)
    }
  }

  prove every at in 0..cycle.size {
    if runs_into(before.path, top - 1, left.loops_back_to, cycle, at)
        or runs_into(before.path, top - 1, before.path[top - 1].loops_back_to, cycle, at) {
      runs_into(after.path, top - 1, after.path[top - 1].loops_back_to, cycle, at)
    }
  }

  prove every depth in 0..top - 1 {
    stops_fairly(after.totals_at(depth), after.path, depth, cycle)
      and accounts_for_tries(after.path, depth, cycle, graph)
  } by {
    stays_open_below(before, after, top, depth, cycle, graph)
  }
}

proof fn cycle_is_followed(walk: Walk, cycle: [Edge], graph: [List<Edge>]) {
  spec top = walk.trail.size

  require walk.is_valid(graph), is_falling_cycle(cycle, graph), top < cycle.size
  require cycle[..top] == walk.trail, cycle[0].from == walk.path[0].node
  require walk.is_open_to(cycle, graph)

  claim walk.total_to_beat[cycle[top].to] > walk.path[top].total + cycle[top].most
  claim walk.place_in_path[cycle[top].to] == if top + 1 == cycle.size { some(0) } else { none }

  totals_add_up(walk, top, graph)
  prove every place, visit in walk.path { visit.node == cycle[place].from }
  prove total_after(cycle, top) == walk.path[top].total + cycle[top].most
  prove not runs_into(walk.path, top, top + 1, cycle, top)
}

proof fn trail_limits(walk: Walk, years: Years, place: Int, depth: Int, graph: [List<Edge>]) {
  require walk.has_valid_path(graph), 0 <= place <= depth < walk.path.size
  require every at in place..depth { years.fit(walk.trail[at]) }
  decreases depth
  claim years.at(walk.path[depth].node) - years.at(walk.path[place].node)
    <= walk.path[depth].total - walk.path[place].total

  if depth > place { trail_limits(walk, years, place, depth - 1, graph) }
}

proof fn closes_loop(walk: Walk, edge: Edge, place: Int, clues: [Size], graph: [List<Edge>]) {
  spec top = walk.trail.size

  require walk.has_valid_path(graph), 0 <= place <= top, is_in(edge, graph)
  require edge.from == walk.path[top].node, edge.to == walk.path[place].node
  require walk.path[top].total + edge.most < walk.path[place].total
  require clues.has(edge.clue), every at in place..top { clues.has(walk.trail[at].clue) }

  require are_on(clues, walk.trail + [edge])

  claim is_loop(clues, graph)

  prove every years: Years {
    if every at in place..top { years.fit(walk.trail[at]) } { not years.fit(edge) }
  } by {
    trail_limits(walk, years, place, top, graph)
  }
}
