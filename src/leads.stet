// Finds the clues that are in every loop, without listing the loops, which may be far too many.
part of loops

// Returns those of the suspects without which the rest of `among` add up.
pub fn leads(event_count: Size, clues: [Clue], among: [Size], suspects: [Size]) -> List<Size> {
  proved require are_within(clues, event_count)
  claim every lead in result { suspects.has(lead) }
  claim every suspect in suspects {
    result.has(suspect) == others_agree(among, suspect, clues, event_count)
  }

  wanted = Set.of(among)
  every_edge = edges_of(event_count, clues)
  edges = every_edge.filter(edge => wanted.has(edge.clue))
  prove every suspect in suspects {
    others_can_fit(edges, suspect) == others_agree(among, suspect, clues, event_count)
  } by {
    edges_fit_if_clues_agree(edges, every_edge, among, suspect, clues, event_count)
    clues_agree_if_edges_fit(edges, every_edge, among, suspect, clues, event_count)
  }

  in_every_loop(event_count, edges, suspects)
}

fn in_every_loop(event_count: Size, edges: [Edge], suspects: [Size]) -> List<Size> {
  claim every lead in result { suspects.has(lead) }
  claim every suspect in suspects { result.has(suspect) == others_can_fit(edges, suspect) }

  // The years carry over from one suspect to the next, so each only has a few edges to fit.
  var fit = Fit(event_count), waiting = copy edges, found = List<Size>()
  for suspect in suspects {
    invariant fit.shares(edges, waiting, none)
    invariant every lead in found { suspects.has(lead) and others_can_fit(edges, lead) }

    own = edges.filter(edge => edge.clue == suspect)
    fit.drop_all(own)
    waiting.retain(edge => edge.clue != suspect)
    fit.keep_all(edit waiting, proof_only(edges), proof_only(suspect))
    if waiting.is_empty() { found.push(suspect) }
    waiting += own
  }

  found
}

fn Fit.drop_all(edit self, dropped: [Edge]) {
  claim every edge: Edge {
    @has(edge) == ((old self).has(edge) and not dropped.has(edge))
  }

  for edge in dropped { @kept[edge.from].retain(other => other != edge) }
}

// Stops at the first edge that can't be kept, and leaves it waiting with the rest.
fn Fit.keep_all(
  edit self,
  edit waiting: List<Edge>,
  edges: ProofOnly<[Edge]>,
  suspect: ProofOnly<Size>,
) {
  proved require @shares(edges, waiting, suspect)
  claim @shares(edges, waiting, suspect) and waiting.is_empty() == others_can_fit(edges, suspect)

  while waiting.last() is some(edge) {
    prove every years: Years {
      if years.fit_others(edges, suspect) { years.fit_all(@kept) and years.fit(edge) }
    }

    if @keep(edge) is :blocked(_) { return }
    _ = waiting.pop()
  }
}
