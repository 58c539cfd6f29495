// Tries each remark against the records alone. That takes one loop at most, so it needs no search.
part of loops

// The positions of records that can't all be right, though they can if any one is left out.
pub data Clash { records: List<Size> }

// For each remark that's overruled, records that are enough to overrule it, with none needless.
pub type Overruled = Map<Size, List<Size>>

pub fn overruled(event_count: Size, clues: [Clue]) -> Overruled {
  proved require are_within(clues, event_count)
  claim succeeds == records_agree(clues, event_count)
  claim if succeeds {
    every remark, records in result { refute(records, remark, clues, event_count) }
  }

  claim if succeeds {
    every at, clue in clues {
      result.has(at) or agrees_with_records(clue, clues, event_count)
    }
  }

  var fit = fit_records(event_count, clues), found = Overruled()
  for at, clue in clues {
    invariant every done, tried in clues[..at] {
      found.has(done) or agrees_with_records(tried, clues, event_count)
    }

    if clue.is_record { continue }
    found[at] = fit.records_against(at, clues, event_count) else continue
  }

  found
}

fn fit_records(event_count: Size, clues: [Clue]) -> Fit {
  proved require are_within(clues, event_count)
  claim succeeds == records_agree(clues, event_count)
  claim if succeeds { result.has_records(clues, event_count) }

  var fit = Fit(event_count)
  edges = edges_of(event_count, clues).filter(edge => clues[edge.clue].is_record)
  if fit.keep_until_loop(edges) is some(links) {
    records = clues_of(links)
    proof links_are_at_odds(records, links, clues, event_count)
    fail Clash { records }
  }

  proof years_give_life(Years { of: fit.years }, clues, event_count)
  fit
}

fn Fit.records_against(edit self, remark: Size, clues: [Clue], event_count: Size) -> List<Size>? {
  proved require are_within(clues, event_count) and @has_records(clues, event_count)
  proved require remark < clues.size and not clues[remark].is_record
  claim @has_records(clues, event_count)
  claim match result {
    some(records) => refute(records, remark, clues, event_count)
    none => agrees_with_records(clues[remark], clues, event_count)
  }

  own = edges_for(event_count, clues[remark], remark)
  closed = @keep_until_loop(own)
  prove if closed is none { agrees_with_records(clues[remark], clues, event_count) } by {
    years_give_life(Years { of: @years }, clues, event_count)
  }

  @drop_all(own)
  links = try closed
  members = clues_of(links)
  proof links_are_at_odds(members, links, clues, event_count)
  members.filter(other => other != remark)
}

fn clues_of(links: [Edge]) -> List<Size> { links.map(link => link.clue).sorted() }

// Stops at the first edge that can't be kept, and returns a loop that it would close.
fn Fit.keep_until_loop(edit self, edges: [Edge]) -> List<Edge>? {
  claim every edge: Edge { edges.has(edge) or @has(edge) == (old self).has(edge) }
  claim match result {
    some(links) => (every link in links { edges.has(link) or (old self).has(link) })
      and every years: Years { not years.fit_each(links) }
    none => every edge in edges { @has(edge) }
  }

  for added in edges {
    if @keep(added) is :blocked(moves) { return @loop_behind(moves, added) }
  }

  none
}

// Follows each move back to its cause. That meets no node twice, so none of the edges is needless.
fn Fit.loop_behind(self, moves: Moves, added: Edge) -> List<Edge> {
  proved require moves.has(added.from) and are_caused(moves, added, @kept, @years)
  claim every link in result { link == added or @has(link) }
  claim every years: Years { not years.fit_each(result) }

  var links = List<Edge>(), node = added.from
  loop {
    invariant every years: Years {
      if years.fit_each(links) {
        years.at(added.from) - years.at(node)
          <= moved(added.from, moves, @years) - moved(node, moves, @years)
      }
    }

    move = moves.get(node) else panic("an edge is only tried once its start has moved")
    links.push(move.cause)
    node = move.cause.from
    if node == added.from { return links }
  }
}
