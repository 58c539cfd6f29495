// Why clues agree once every loop is broken. A negative cycle can be turned so that its running
// total stays negative, and a walk would have found that. With no negative cycle, each node can be
// given the lowest total of any route to it, and those years fit every edge.
part of loops

pub spec fn breaks_all(left_out: [Int], found: Loops) -> Bool {
  every members, _ in found {
    any clue in members { left_out.has(clue) }
  }
}

// Whether the edge is one end of the clue's gap, measured against `base`.
spec fn is_edge_for(edge: Edge, clue: Clue, end: End, calendar: Int, base: Years) -> Bool {
  limit = clue.gap.at(end) else return false
  (anchor, most) = (clue.anchor else calendar, edge.most - base.at(edge.from) + base.at(edge.to))
  match end {
    :first => edge.from == clue.event and edge.to == anchor and most == -limit
    :last => edge.from == anchor and edge.to == clue.event and most == limit
  }
}

spec fn is_some_edge_for(edge: Edge, clues: [Clue], calendar: Int, base: Years) -> Bool {
  clue = clues.get(edge.clue) else return false
  is_edge_for(edge, clue, :first, calendar, base) or is_edge_for(edge, clue, :last, calendar, base)
}

spec fn are_edges_of(edges: [Edge], clues: [Clue], calendar: Int) -> Bool {
  (every edge in edges { is_some_edge_for(edge, clues, calendar, Years { of: [] }) })
    and every at, clue in clues {
      every end: End {
        clue.gap.at(end) is none or any edge in edges {
          edge.clue == at and is_edge_for(edge, clue, end, calendar, Years { of: [] })
        }
      }
    }
}

spec fn is_same_against(edge: Edge, plain: Edge, base: Years) -> Bool {
  edge.from == plain.from
    and edge.to == plain.to
    and edge.clue == plain.clue
    and edge.most == plain.most + base.at(edge.from) - base.at(edge.to)
}

spec fn is_measured(graph: [List<Edge>], plain_edges: [Edge], base: Years) -> Bool {
  (every edges in graph {
    every edge in edges {
      any plain in plain_edges { is_same_against(edge, plain, base) }
    }
  })
    and every plain in plain_edges {
      plain.from < graph.size
        and any edge in graph[plain.from] { is_same_against(edge, plain, base) }
    }
}

spec fn is_graph_of(graph: [List<Edge>], base: Years, clues: [Clue]) -> Bool {
  graph.size > 0
    and is_graph(graph)
    and are_within(clues, graph.size - 1)
    and (every edges in graph {
      every edge in edges { is_some_edge_for(edge, clues, graph.size - 1, base) }
    })
    and every at, clue in clues {
      every end: End {
        clue.gap.at(end) is none or any edges in graph {
          any edge in edges {
            edge.clue == at and is_edge_for(edge, clue, end, graph.size - 1, base)
          }
        }
      }
    }
}

proof fn is_graph_for_clues(graph: [List<Edge>], edges: [Edge], base: Years, clues: [Clue]) {
  require graph.size > 0, is_graph(graph), are_within(clues, graph.size - 1)
  require are_edges_of(edges, clues, graph.size - 1), is_measured(graph, edges, base)
  claim is_graph_of(graph, base, clues)
}

proof fn loop_is_at_odds(members: [Size], graph: [List<Edge>], base: Years, clues: [Clue]) {
  require is_graph_of(graph, base, clues), is_loop(members, graph)
  claim are_at_odds(members, clues, graph.size - 1)

  prove every life: Life {
    if life.years.size == graph.size - 1 { not are_true_of(members, clues, life) }
  } by {
    spec years = Years {
      of: range_list(0, graph.size).map(node => (life.years.get(node) else 0) - base.at(node)),
    }

    prove every edges in graph {
      every edge in edges {
        if is_true_of(clues[edge.clue], life) { years.fit(edge) }
      }
    }
  }
}

spec fn avoids(edges: [Edge], left_out: [Int]) -> Bool {
  every edge in edges { not left_out.has(edge.clue) }
}

spec fn has_no_falling_cycle(graph: [List<Edge>], left_out: [Int]) -> Bool {
  every cycle: Route {
    not (is_falling_cycle(cycle.edges, graph) and avoids(cycle.edges, left_out))
  }
}

// Returns the last of the first `count` places at which the running total is highest.
spec fn peak(edges: [Edge], count: Int) -> Int {
  require 1 <= count <= edges.size
  claim 0 <= result < count
  claim every at in 0..result { total_of(edges[..at]) <= total_of(edges[..result]) }
  claim every at in result + 1..count { total_of(edges[..at]) < total_of(edges[..result]) }

  if count == 1 { return 0 }
  earlier = peak(edges, count - 1)
  if total_of(edges[..count - 1]) >= total_of(edges[..earlier]) { count - 1 } else { earlier }
}

proof fn turning_keeps_cycle(cycle: [Edge], top: Int, graph: [List<Edge>]) {
  require is_cycle(cycle, graph), 0 <= top < cycle.size
  claim is_cycle(cycle[top..] + cycle[..top], graph)
}

proof fn turned_total(cycle: [Edge], top: Int, count: Int) {
  require 0 <= top < cycle.size, 1 <= count <= cycle.size
  claim total_of((cycle[top..] + cycle[..top])[..count]) + total_of(cycle[..top])
    == if top + count <= cycle.size {
      total_of(cycle[..top + count])
    } else {
      total_of(cycle) + total_of(cycle[..top + count - cycle.size])
    }
}

proof fn cycle_is_not_negative(cycle: [Edge], graph: [List<Edge>], left_out: [Int]) {
  require has_no_falling_cycle(graph, left_out), is_cycle(cycle, graph), avoids(cycle, left_out)
  claim total_of(cycle) >= 0

  if total_of(cycle) < 0 {
    spec top = peak(cycle, cycle.size)
    spec turned = Route { edges: cycle[top..] + cycle[..top] }
    turning_keeps_cycle(cycle, top, graph)
    prove every count in 1..=cycle.size { total_of(turned.edges[..count]) < 0 } by {
      turned_total(cycle, top, count)
    }
  }
}

// Whether the edges lead to a node without passing through it, or any other node twice.
spec fn is_route_to(edges: [Edge], node: Int, graph: [List<Edge>], left_out: [Int]) -> Bool {
  is_route(edges, graph)
    and avoids(edges, left_out)
    and (every edge in edges { edge.from != node })
    and (edges.size == 0 or edges[edges.size - 1].to == node)
}

spec fn is_reached(node: Int, limit: Int, graph: [List<Edge>], left_out: [Int]) -> Bool {
  any route: Route {
    is_route_to(route.edges, node, graph, left_out) and total_of(route.edges) <= limit
  }
}

proof fn route_goes_on(route: [Edge], edge: Edge, graph: [List<Edge>], left_out: [Int]) {
  require has_no_falling_cycle(graph, left_out), is_route_to(route, edge.from, graph, left_out)
  require is_in(edge, graph), not left_out.has(edge.clue)
  claim is_reached(edge.to, total_of(route) + edge.most, graph, left_out)

  spec longer = Route { edges: route + [edge] }
  if longer.edges.find_where(step => step.from == edge.to) is some(at) {
    spec shorter = Route { edges: longer.edges[..at] }
    cycle_is_not_negative(longer.edges[at..], graph, left_out)
    prove is_route_to(shorter.edges, edge.to, graph, left_out)
  }
}

// No route has as low a total as this.
spec fn floor_of(graph: [List<Edge>]) -> Int { graph.size * Int.min_value() - 1 }

proof fn total_has_floor(edges: [Edge]) { claim total_of(edges) >= edges.size * Int.min_value() }

proof fn floor_is_not_reached(node: Int, graph: [List<Edge>], left_out: [Int]) {
  claim not is_reached(node, floor_of(graph), graph, left_out)

  prove every route: Route {
    if is_route(route.edges, graph) { total_of(route.edges) > floor_of(graph) }
  } by {
    pigeonhole_in_range(route.edges, edge => edge.from, 0, graph.size)
    total_has_floor(route.edges)
  }
}

spec fn lowest(node: Int, limit: Int, graph: [List<Edge>], left_out: [Int]) -> Int {
  decreases limit - floor_of(graph)
  claim if is_reached(node, limit, graph, left_out) { is_reached(node, result, graph, left_out) }
  claim if limit > floor_of(graph) {
    result == floor_of(graph) or not is_reached(node, result - 1, graph, left_out)
  }

  if limit <= floor_of(graph) or not is_reached(node, limit - 1, graph, left_out) { return limit }
  lowest(node, limit - 1, graph, left_out)
}

proof fn lowest_is_lowest(node: Int, graph: [List<Edge>], left_out: [Int]) {
  claim is_reached(node, lowest(node, 0, graph, left_out), graph, left_out)
  claim not is_reached(node, lowest(node, 0, graph, left_out) - 1, graph, left_out)

  spec staying = Route { edges: [] }
  prove is_route_to(staying.edges, node, graph, left_out) and is_reached(node, 0, graph, left_out)
  floor_is_not_reached(node, graph, left_out)
}

proof fn lowest_totals_fit(edge: Edge, graph: [List<Edge>], left_out: [Int]) {
  require has_no_falling_cycle(graph, left_out), is_in(edge, graph), not left_out.has(edge.clue)
  claim lowest(edge.to, 0, graph, left_out) <= lowest(edge.from, 0, graph, left_out) + edge.most

  lowest_is_lowest(edge.from, graph, left_out)
  lowest_is_lowest(edge.to, graph, left_out)
  prove every route: Route {
    if is_route_to(route.edges, edge.from, graph, left_out) {
      is_reached(edge.to, total_of(route.edges) + edge.most, graph, left_out)
    }
  } by {
    route_goes_on(route.edges, edge, graph, left_out)
  }
}

proof fn the_rest_agree(graph: [List<Edge>], left_out: [Int], base: Years, clues: [Clue]) {
  require is_graph_of(graph, base, clues), has_no_falling_cycle(graph, left_out)
  claim agree_without(clues, left_out, graph.size - 1)

  spec years = Years { of: range_list(0, graph.size).map(node => lowest(node, 0, graph, left_out)) }
  prove every edges in graph {
    every edge in edges {
      if is_in(edge, graph) and not left_out.has(edge.clue) { years.fit(edge) }
    }
  } by {
    lowest_totals_fit(edge, graph, left_out)
  }

  spec calendar = graph.size - 1
  spec life = Life {
    years: range_list(0, calendar)
      .map(event => years.at(event) + base.at(event) - years.at(calendar) - base.at(calendar)),
  }

  prove every at, clue in clues {
    every end: End {
      left_out.has(at)
        or clue.gap.admits(
          end,
          life.years[clue.event] - (life.years.get(clue.anchor else calendar) else 0),
        )
    }
  }
}
