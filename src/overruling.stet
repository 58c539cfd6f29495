// Tries each remark against the records alone. That takes one loop at most, so it needs no search.
part of loops

// The positions of records that can't all be right, though they can if any one is left out.
pub data Clash { records: List<Size> }

// For each remark that's overruled, records that are enough to overrule it, with none needless.
pub type Overruled = Map<Size, List<Size>>

pub fn overruled(event_count: Size, clues: [Clue]) -> Overruled {
  var fit = fit_records(event_count, clues), found = Overruled()
  for at, clue in clues {
    if clue.is_record { continue }
    own = edges_for(event_count, clue, at)
    if fit.keep_until_loop(own) is some(members) {
      found[at] = members.filter(other => other != at)
    }

    fit.drop_all(own)
  }

  found
}

fn fit_records(event_count: Size, clues: [Clue]) -> Fit {
  var fit = Fit(event_count)
  edges = edges_of(event_count, clues).filter(edge => clues[edge.clue].is_record)
  if fit.keep_until_loop(edges) is some(records) { fail Clash { records } }
  fit
}

// Stops at the first edge that can't be kept, and returns the clues of a loop that it would close.
fn Fit.keep_until_loop(edit self, edges: [Edge]) -> List<Size>? {
  for edge in edges {
    if @keep(edge) is :blocked(moves) {
      return loop_behind(moves, edge.from).map(link => link.clue).sorted()
    }
  }

  none
}

// Follows each move back to its cause. That meets no node twice, so none of the edges is needless.
fn loop_behind(moves: Moves, start: Size) -> List<Edge> {
  var links = List<Edge>(), node = start
  loop {
    move = moves.get(node) else panic("an edge is only tried once its start has moved")
    links.push(move.cause)
    node = move.cause.from
    if node == start { return links }
  }
}
