// Why following moves back gives a real loop, and why edges that can be kept are true of some life.
part of loops

spec fn are_edges_for(edges: [Edge], clue: Clue, at: Int, calendar: Int) -> Bool {
  plain = Years { of: [] }
  (every edge in edges {
    edge.clue == at
      and (is_edge_for(edge, clue, :first, calendar, plain)
        or is_edge_for(edge, clue, :last, calendar, plain))
  })
    and every end: End {
      clue.gap.at(end) is none
        or any edge in edges { is_edge_for(edge, clue, end, calendar, plain) }
    }
}

// Whether each move is to an earlier year, but no earlier than its cause demands.
spec fn are_caused(moves: Moves, added: Edge, kept: [List<Edge>], years: [Int]) -> Bool {
  every node, move in moves {
    cause = move.cause
    start = if cause.from == added.from {
      years.get(added.from) else 0
    } else {
      moved(cause.from, moves, years)
    }

    cause.to == node
      and (cause == added or is_kept(cause, kept))
      and start + cause.most <= move.year < (years.get(node) else 0)
  }
}

spec fn Years.fit_each(self, edges: [Edge]) -> Bool {
  every edge in edges { @fit(edge) }
}

spec fn Years.meet(self, clue: Clue, calendar: Int) -> Bool {
  every end: End {
    clue.gap.admits(end, @at(clue.event) - @at(clue.anchor else calendar))
  }
}

spec fn is_edge_of(edge: Edge, clues: [Clue], calendar: Int) -> Bool {
  is_some_edge_for(edge, clues, calendar, Years { of: [] })
}

// Whether just the records' edges are kept.
pub spec fn Fit.has_records(self, clues: [Clue], calendar: Int) -> Bool {
  (every edge: Edge {
    if @has(edge) {
      is_edge_of(edge, clues, calendar) and clues[edge.clue].is_record
    }
  })
    and every clue in clues {
      every end: End {
        not clue.is_record or clue.gap.at(end) is none or any edge: Edge {
          @has(edge) and is_edge_for(edge, clue, end, calendar, Years { of: [] })
        }
      }
    }
}

proof fn years_give_life(years: Years, clues: [Clue], calendar: Size) {
  require are_within(clues, calendar)
  require every clue in clues { not clue.is_record or years.meet(clue, calendar) }
  claim records_agree(clues, calendar)
  claim every clue in clues {
    if years.meet(clue, calendar) { agrees_with_records(clue, clues, calendar) }
  }

  spec life = Life {
    years: range_list(0, calendar).map(event => years.at(event) - years.at(calendar)),
  }

  prove every clue in clues {
    if years.meet(clue, calendar) { is_true_of(clue, life) }
  }
}

proof fn links_are_at_odds(members: [Size], links: [Edge], clues: [Clue], calendar: Size) {
  require are_within(clues, calendar), every years: Years { not years.fit_each(links) }
  require every link in links { is_edge_of(link, clues, calendar) and members.has(link.clue) }
  require every at in members { at < clues.size }
  claim are_at_odds(members, clues, calendar)

  prove every life: Life {
    if life.years.size == calendar and are_true_of(members, clues, life) {
      Years { of: life.years }.fit_each(links)
    }
  }
}
