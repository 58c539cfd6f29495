// Tries remarks against the records alone. That takes one loop at most, so it needs no search.
part of loops

// The positions of records that can't all be right, though they can if any one is left out.
pub data Clash { records: List<Size> }

// For each remark that's overruled, records that are enough to overrule it, with none needless.
pub type Overruled = Map<Size, List<Size>>

pub fn overruled(event_count: Size, clues: [Clue]) -> Overruled {
  proved require are_within(clues, event_count)
  claim succeeds == records_agree(clues, event_count)
  claim if succeeds {
    every remark, records in result { refute(records, remark, clues, event_count) }
  }

  claim if succeeds {
    every at, clue in clues {
      result.has(at) or agrees_with_records(clue, clues, event_count)
    }
  }

  var fit = fit_records(event_count, clues), found = Overruled()
  for at, clue in clues {
    if clue.is_record { continue }
    against = fit.loop_with([at], clues, event_count) else continue
    found[at] = against.clues.filter(other => other != at)
  }

  found
}

pub fn fit_records(event_count: Size, clues: [Clue]) -> Fit {
  proved require are_within(clues, event_count)
  claim succeeds == records_agree(clues, event_count)
  claim if succeeds { result.has_records(clues, event_count) }

  var fit = Fit(event_count)
  edges = edges_of(event_count, clues).filter(edge => clues[edge.clue].is_record)
  if fit.keep_until_loop(edges) is some(links) {
    fail Clash { records: loop_of(links, clues, event_count).clues }
  }

  proof years_give_life(Years { of: fit.years }, clues, event_count)
  fit
}

// Returns one loop that these remarks make with the records, unless they all add up.
pub fn Fit.loop_with(edit self, remarks: [Size], clues: [Clue], event_count: Size) -> Loop? {
  proved require are_within(clues, event_count) and @has_records(clues, event_count)
  proved require every at in remarks { at < clues.size and not clues[at].is_record }
  claim @has_records(clues, event_count)
  claim match result {
    some(found) => are_at_odds(found.clues, clues, event_count)
      and every at in found.clues { remarks.has(at) or clues[at].is_record }
    none => every at in remarks { agrees_with_records(clues[at], clues, event_count) }
  }

  own = remarks.flat_map(at => edges_for(event_count, clues[at], at))
  closed = @keep_until_loop(own)
  prove if closed is none {
    every at in remarks { agrees_with_records(clues[at], clues, event_count) }
  } by {
    years_give_life(Years { of: @years }, clues, event_count)
  }

  @drop_all(own)
  loop_of(try closed, clues, event_count)
}

// The positions of clues that don't add up, in order, and how many years they miss by.
pub data Loop { clues: List<Size>, years: Int }

fn loop_of(links: [Edge], clues: [Clue], event_count: Size) -> Loop {
  proved require are_within(clues, event_count) and every years: Years { not years.fit_each(links) }
  proved require every link in links { is_edge_of(link, clues, event_count) }
  claim are_at_odds(result.clues, clues, event_count)
  claim every at in result.clues {
    clues[at].is_record or any link in links { link.clue == at }
  }

  needed = cut_short(links, clues, event_count) else copy links
  members = needed.map(link => link.clue).sorted()
  proof links_are_at_odds(members, needed, clues, event_count)
  Loop { clues: members, years: -needed.sum(link => link.most) }
}

// A loop with a cutoff only needs to go as far as the first event that it puts after the interview.
fn cut_short(links: [Edge], clues: [Clue], calendar: Size) -> List<Edge>? {
  claim if result is some(needed) {
    (every years: Years { not years.fit_each(needed) }) and every link in needed {
      links.has(link) or (is_edge_of(link, clues, calendar) and clues[link.clue].is_record)
    }
  }

  place = try links.find_where(link => clues[link.clue].is_cutoff)
  year = links[place].most
  var needed = List<Edge>(), node = calendar, earliest = 0
  for link in links[place + 1..] + links[..place] {
    invariant every years: Years {
      if years.fit_each(needed) { years.at(node) - years.at(calendar) >= earliest }
    }

    if link.to != node { panic("a loop's links join up") }
    needed.push(link)
    (node, earliest) = (link.from, earliest - link.most)
    if earliest > year {
      cutoff = clues.find(Clue.cutoff(node, year)) else panic("every event has a cutoff")
      return needed + [Edge { from: calendar, to: node, most: year, clue: cutoff }]
    }
  }

  none
}

// Stops at the first edge that can't be kept, and returns a loop that it would close.
fn Fit.keep_until_loop(edit self, edges: [Edge]) -> List<Edge>? {
  claim every edge: Edge { edges.has(edge) or @has(edge) == (old self).has(edge) }
  claim match result {
    some(links) => (every link in links { edges.has(link) or (old self).has(link) })
      and every years: Years { not years.fit_each(links) }
    none => every edge in edges { @has(edge) }
  }

  for added in edges {
    if @keep(added) is :blocked(moves) { return @loop_behind(moves, added) }
  }

  none
}

// Follows each move back to its cause. That meets no node twice, so none of the edges is needless.
fn Fit.loop_behind(self, moves: Moves, added: Edge) -> List<Edge> {
  proved require moves.has(added.from) and are_caused(moves, added, @kept, @years)
  claim every link in result { link == added or @has(link) }
  claim every years: Years { not years.fit_each(result) }

  var links = List<Edge>(), node = added.from
  loop {
    invariant every years: Years {
      if years.fit_each(links) {
        years.at(added.from) - years.at(node)
          <= moved(added.from, moves, @years) - moved(node, moves, @years)
      }
    }

    move = moves.get(node) else panic("an edge is only tried once its start has moved")
    links.push(move.cause)
    node = move.cause.from
    if node == added.from { return links }
  }
}
