// Why fitting edges one at a time shows whether clues agree. Years for the nodes give a life, by
// counting from the calendar's, and a life gives years for the nodes.
part of loops

spec fn is_kept(edge: Edge, kept: [List<Edge>]) -> Bool {
  edge.from < kept.size and kept[edge.from].has(edge)
}

spec fn Years.fit_all(self, kept: [List<Edge>]) -> Bool {
  every node, edges in kept {
    every edge in edges { edge.from == node and @fit(edge) }
  }
}

spec fn Fit.has(self, edge: Edge) -> Bool { is_kept(edge, @kept) }

// Whether the edges that are kept or waiting are just those of every clue but `spared`.
spec fn Fit.shares(self, edges: [Edge], waiting: [Edge], spared: Int?) -> Bool {
  every edge: Edge {
    (@has(edge) or waiting.has(edge)) == (edges.has(edge) and edge.clue != spared)
  }
}

spec fn moved(node: Size, moves: Moves, years: [Int]) -> Int {
  moves.get(node)?.year else years.get(node) else 0
}

spec fn Years.fit_others(self, edges: [Edge], spared: Int) -> Bool {
  every edge in edges { edge.clue == spared or @fit(edge) }
}

spec fn others_can_fit(edges: [Edge], spared: Int) -> Bool {
  any years: Years { years.fit_others(edges, spared) }
}

spec fn are_picked(edges: [Edge], every_edge: [Edge], among: [Size]) -> Bool {
  (every edge in edges { every_edge.has(edge) and among.has(edge.clue) })
    and every edge in every_edge { edges.has(edge) or not among.has(edge.clue) }
}

proof fn edges_fit_if_clues_agree(
  edges: [Edge],
  every_edge: [Edge],
  among: [Size],
  spared: Int,
  clues: [Clue],
  calendar: Size,
) {
  require are_within(clues, calendar), are_edges_of(every_edge, clues, calendar)
  require are_picked(edges, every_edge, among)
  claim if others_agree(among, spared, clues, calendar) { others_can_fit(edges, spared) }

  prove every life: Life {
    if life.years.size == calendar and others_are_true(among, spared, clues, life) {
      Years { of: life.years }.fit_others(edges, spared)
    }
  }
}

proof fn clues_agree_if_edges_fit(
  edges: [Edge],
  every_edge: [Edge],
  among: [Size],
  spared: Int,
  clues: [Clue],
  calendar: Size,
) {
  require are_within(clues, calendar), are_edges_of(every_edge, clues, calendar)
  require are_picked(edges, every_edge, among)
  claim if others_can_fit(edges, spared) { others_agree(among, spared, clues, calendar) }

  prove every years: Years {
    if years.fit_others(edges, spared) { others_agree(among, spared, clues, calendar) }
  } by {
    spec life = Life {
      years: range_list(0, calendar).map(event => years.at(event) - years.at(calendar)),
    }

    prove every at in among {
      every end: End {
        if at != spared and clues.get(at) is some(clue) {
          clue.gap.admits(end, years.at(clue.event) - years.at(clue.anchor else calendar))
        }
      }
    }

    prove others_are_true(among, spared, clues, life)
  }
}
