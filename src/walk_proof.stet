// Why a walk finds only real loops, and misses no cycle whose running total stays negative.
part of loops

spec fn is_graph(graph: [List<Edge>]) -> Bool {
  every node, edges in graph {
    every edge in edges { edge.from == node and edge.to < graph.size }
  }
}

spec fn is_in(edge: Edge, graph: [List<Edge>]) -> Bool {
  edge.from < graph.size and edge.to < graph.size and graph[edge.from].has(edge)
}

spec data Route { edges: List<Edge> }

spec fn total_of(edges: [Edge]) -> Int { edges.sum(edge => edge.most) }

// Whether the edges join up, and no two leave the same node.
spec fn is_route(edges: [Edge], graph: [List<Edge>]) -> Bool {
  (every edge in edges { is_in(edge, graph) })
    and (every at in 1..edges.size { edges[at - 1].to == edges[at].from })
    and edges.all_distinct(edge => edge.from)
}

spec fn is_cycle(edges: [Edge], graph: [List<Edge>]) -> Bool {
  edges.size > 0 and is_route(edges, graph) and edges[edges.size - 1].to == edges[0].from
}

spec fn is_falling_cycle(edges: [Edge], graph: [List<Edge>]) -> Bool {
  is_cycle(edges, graph) and every count in 1..=edges.size { total_of(edges[..count]) < 0 }
}

spec fn are_on(clues: [Size], edges: [Edge]) -> Bool {
  every clue in clues {
    any edge in edges { edge.clue == clue }
  }
}

spec fn has_loop_on(found: Loops, edges: [Edge]) -> Bool {
  any clues, _ in found { are_on(clues, edges) }
}

// A year for each node.
spec data Years { of: List<Int> }

spec fn Years.at(self, node: Int) -> Int { @of.get(node) else 0 }

spec fn Years.fit(self, edge: Edge) -> Bool { @at(edge.to) <= @at(edge.from) + edge.most }

// Whether any years would break an edge of one of these clues.
spec fn is_loop(clues: [Size], graph: [List<Edge>]) -> Bool {
  (every clue in clues {
    any edges in graph {
      any edge in edges { edge.clue == clue }
    }
  })
    and every years: Years {
      any edges in graph {
        any edge in edges { clues.has(edge.clue) and not years.fit(edge) }
      }
    }
}

spec fn are_loops(found: Loops, graph: [List<Edge>]) -> Bool {
  every clues, _ in found { is_loop(clues, graph) }
}

spec fn rewound(totals: [Int], undo: [(Size, Int)], size: Int) -> [Int] {
  decreases undo.size

  if undo.size <= max(size, 0) { return totals }
  (node, total) = undo[undo.size - 1]
  earlier = if node < totals.size { totals.with_item_at(node, total) } else { totals }
  rewound(earlier, undo[..undo.size - 1], size)
}

// Whether following the edge with this running total would be no gain.
spec fn is_beaten(edge: Edge, total: Int, totals: [Int]) -> Bool {
  edge.to < totals.size and totals[edge.to] <= total + edge.most
}

// Whether each node that was left behind, apart from the path as far as `depth`, is a dead end.
spec fn has_only_dead_ends(
  totals: [Int],
  places: [Size?],
  depth: Int,
  graph: [List<Edge>],
) -> Bool {
  totals.size == graph.size and places.size == graph.size and every node, total in totals {
    total == 0
      or (total < 0 and places[node] is some(place) and place <= depth)
      or (total < 0 and every edge in graph[node] { is_beaten(edge, total, totals) })
  }
}

// The totals that the visit at this depth would go on with, if the ones after it were taken back.
spec fn Walk.totals_at(self, depth: Int) -> [Int] {
  if @path.get(depth + 1) is some(next) { next.totals_before } else { @total_to_beat }
}

spec fn Walk.has_valid_path(self, graph: [List<Edge>]) -> Bool {
  @path.size == @trail.size + 1
    and @path[0].total == 0
    and @place_in_path.size == graph.size
    and (every depth, visit in @path {
      visit.node < graph.size and @place_in_path[visit.node] == depth and visit.total <= 0
    })
    and (every node, place in @place_in_path {
      if place is some(depth) { depth < @path.size and @path[depth].node == node }
    })
    and every depth, edge in @trail {
      graph[@path[depth].node].get(@path[depth].edges_tried - 1) == edge
        and edge.from == @path[depth].node
        and edge.to == @path[depth + 1].node
        and @path[depth + 1].total == @path[depth].total + edge.most
    }
}

spec fn Walk.has_valid_totals(self, depth: Int, totals: [Int], graph: [List<Edge>]) -> Bool {
  visit = @path.get(depth) else return false
  edges = graph.get(visit.node) else return false
  finished = if depth + 1 < @path.size { visit.edges_tried - 1 } else { visit.edges_tried }
  has_only_dead_ends(totals, @place_in_path, depth, graph)
    and (every at, earlier in @path { at > depth or totals.get(earlier.node) == earlier.total })
    and (visit.has_met_loop
      or every at, edge in edges { at >= finished or is_beaten(edge, visit.total, totals) })
    and visit.totals_before.size == totals.size
    and every node, total in totals { total <= visit.totals_before[node] }
}

spec fn Walk.has_valid_undo(self) -> Bool {
  every depth, visit in @path {
    visit.undo_size <= @undo.size
      and rewound(@total_to_beat, @undo, visit.undo_size) == visit.totals_before
      and every earlier in 0..depth { @path[earlier].undo_size <= visit.undo_size }
  }
}

spec fn Walk.is_valid(self, graph: [List<Edge>]) -> Bool {
  @has_valid_path(graph)
    and @has_valid_undo()
    and every depth in 0..@path.size { @has_valid_totals(depth, @totals_at(depth), graph) }
}

// Whether the path starts as the cycle does, and has yet to try the cycle's next edge.
spec fn Walk.is_heading_for(self, cycle: Route, graph: [List<Edge>]) -> Bool {
  any depth, visit in @path {
    depth < cycle.edges.size
      and depth <= @trail.size
      and visit.node < graph.size
      and cycle.edges[0].from == @path[0].node
      and (every at in 0..depth { cycle.edges[at] == @trail[at] })
      and any at in visit.edges_tried..graph[visit.node].size {
        graph[visit.node][at] == cycle.edges[depth]
      }
  }
}

proof fn totals_add_up(walk: Walk, depth: Int, graph: [List<Edge>]) {
  require walk.has_valid_path(graph), 0 <= depth < walk.path.size
  claim walk.path[depth].total == total_of(walk.trail[..depth])

  if depth > 0 { totals_add_up(walk, depth - 1, graph) }
}

// A dead end on the rest of the cycle would lead on to its start, with a total below zero.
proof fn cycle_has_no_dead_end(
  totals: [Int],
  places: [Size?],
  depth: Int,
  cycle: [Edge],
  at: Int,
  graph: [List<Edge>],
) {
  require has_only_dead_ends(totals, places, depth, graph), is_falling_cycle(cycle, graph)
  require 0 <= depth <= at < cycle.size, totals[cycle[0].from] == 0
  require every later in depth + 1..cycle.size { places[cycle[later].from] is none }
  decreases cycle.size - at
  claim totals[cycle[at].to] > total_of(cycle[..at + 1])

  if at + 1 < cycle.size {
    cycle_has_no_dead_end(totals, places, depth, cycle, at + 1, graph)
    prove total_of(cycle[..at + 2]) == total_of(cycle[..at + 1]) + cycle[at + 1].most
  }
}

proof fn cycle_is_followed(walk: Walk, cycle: [Edge], graph: [List<Edge>]) {
  spec top = walk.trail.size

  require walk.is_valid(graph), is_falling_cycle(cycle, graph), top < cycle.size
  require cycle[..top] == walk.trail, cycle[0].from == walk.path[0].node

  claim walk.total_to_beat[cycle[top].to] > walk.path[top].total + cycle[top].most
  claim walk.place_in_path[cycle[top].to] == if top + 1 == cycle.size { some(0) } else { none }

  totals_add_up(walk, top, graph)
  cycle_has_no_dead_end(walk.total_to_beat, walk.place_in_path, top, cycle, top, graph)
}

proof fn trail_limits(walk: Walk, years: Years, place: Int, depth: Int, graph: [List<Edge>]) {
  require walk.has_valid_path(graph), 0 <= place <= depth < walk.path.size
  require every at in place..depth { years.fit(walk.trail[at]) }
  decreases depth
  claim years.at(walk.path[depth].node) - years.at(walk.path[place].node)
    <= walk.path[depth].total - walk.path[place].total

  if depth > place { trail_limits(walk, years, place, depth - 1, graph) }
}

proof fn closes_loop(walk: Walk, edge: Edge, place: Int, clues: [Size], graph: [List<Edge>]) {
  spec top = walk.trail.size

  require walk.has_valid_path(graph), 0 <= place <= top, is_in(edge, graph)
  require edge.from == walk.path[top].node, edge.to == walk.path[place].node
  require walk.path[top].total + edge.most < walk.path[place].total
  require clues.has(edge.clue), every at in place..top { clues.has(walk.trail[at].clue) }

  require are_on(clues, walk.trail + [edge])

  claim is_loop(clues, graph)

  prove every years: Years {
    if every at in place..top { years.fit(walk.trail[at]) } { not years.fit(edge) }
  } by {
    trail_limits(walk, years, place, top, graph)
  }
}
