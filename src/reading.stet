// A *reading* keeps clues until no other can be added without a conflict. This module finds one
// that has some given clues and lacks others.
part reading_proof

import ./clue { Clue, Life, Selection, allow_without, are_true_of }
import ./conflicts { Conflict, are_complete, are_enough, break_all, is_real }
import ./effort { Effort }
import ./meaning { all_but, fit_without, is_reading, keeps_records, orders_in }

// All of the conflicts, and for each clue, the positions of those that it's in.
pub type Rivalries { pub readonly conflicts: [Conflict], of_clue: List<List<Size>> }
  claim is_index(@of_clue, @conflicts)

pub fn Rivalries.new(clue_count: Size, conflicts: [Conflict]) -> Rivalries {
  claim result.conflicts == conflicts

  var of_clue = List.filled(clue_count, List<Size>())
  for at, conflict in conflicts {
    spec before = of_clue
    for done, clue in conflict.clues {
      invariant of_clue.size == before.size
        and every member in conflict.clues[..done] { member < of_clue.size }
      invariant every other, listed in of_clue {
        listed
          == if conflict.clues[..done].has(other) { before[other] + [at] } else { before[other] }
      }

      of_clue[clue].push(at)
    }
  }

  Rivalries { conflicts, of_clue }
}

pub fn Rivalries.is_disputed(self, clue: Size) -> Bool {
  claim result == any conflict in @conflicts { conflict.clues.has(clue) }

  not @of_clue[clue].is_empty()
}

type Standing =
  | open
  | kept
  | unwanted   // It has to be left out, but nothing that's kept rules it out yet.
  | ruled_out  // All the rest of one of its conflicts is kept.

// Part of a reading. `missing` counts the clues of each conflict that aren't kept.
type Draft { standings: List<Standing>, missing: List<Int> }

// Returns false if the clue can't be kept.
fn Draft.keep(edit self, clue: Size, rivalries: Rivalries, edit effort: Effort) -> Bool {
  proved require is_valid(self, rivalries)
  claim is_valid(self, rivalries) and clue < @standings.size
  claim result == (old @standings[clue] is :open | :kept)
  claim if result { has_kept(old @standings, @standings, clue) } else { self == old self }

  if @standings[clue] is not :open { return @standings[clue] is :kept }
  effort.count(:tally_clue, rivalries.of_clue[clue].size)
  @standings[clue] = :kept
  for done, conflict in rivalries.of_clue[clue] {
    invariant every at, missing in @missing {
      if rivalries.of_clue[clue][..done].has(at) {
        is_up_to_date(missing, @standings, rivalries.conflicts[at])
      } else {
        missing == old @missing[at]
      }
    }

    proof keeping_counts(old @standings, @standings, clue, rivalries.conflicts[conflict])
    spec before = @standings
    @missing[conflict] -= 1
    if @missing[conflict] > 1 { continue }
    effort.count(:fetch_conflict, 1)
    effort.count(:scan_clue, rivalries.conflicts[conflict].clues.size)
    rule_out_rest(edit @standings, rivalries.conflicts[conflict])
    prove every other in rivalries.conflicts {
      count_missing(@standings, other) == count_missing(before, other)
    } by {
      count_same(
        other.clues,
        member => not is_kept(@standings, member),
        member => not is_kept(before, member),
      )
    }

    prove every rival in rivalries.conflicts[conflict].clues {
      if not is_kept(@standings, rival) {
        is_last_of(rivalries.conflicts[conflict], rival, @standings)
      }
    } by {
      one_is_last(@standings, rivalries.conflicts[conflict], rival)
    }
  }

  true
}

inline fn rule_out_rest(edit standings: [Standing], conflict: Conflict) {
  claim every rival in conflict.clues { rival < standings.size }
  claim every clue, standing in standings {
    standing
      == if conflict.clues.has(clue) and old standings[clue] is not :kept {
        Standing.ruled_out
      } else {
        old standings[clue]
      }
  }

  for rival in conflict.clues {
    if standings[rival] is not :kept { standings[rival] = :ruled_out }
  }
}

// Keeps each of the clues but `except`, and returns false if it can't.
inline fn Draft.keep_all(
  edit self,
  clues: [Size],
  except: Size?,
  rivalries: Rivalries,
  edit effort: Effort,
) -> Bool {
  proved require is_valid(self, rivalries)
  claim is_valid(self, rivalries)
  claim every reading: Selection {
    if leads_to(old @standings, reading, rivalries.conflicts)
        and every clue in clues { clue == except or not reading.left_out.has(clue) } {
      result and leads_to(@standings, reading, rivalries.conflicts)
    }
  }

  effort.count(:keep_clue, clues.size)
  for clue in clues {
    if clue != except and not @keep(clue, rivalries, edit effort) { return false }
  }

  true
}

// Returns the conflicts that might still rule out the clue.
fn Draft.ways_to_rule_out(
  self,
  clue: Size,
  rivalries: Rivalries,
  edit effort: Effort,
) -> List<Size> {
  proved require is_valid(self, rivalries)
  claim every at in result { at < rivalries.conflicts.size }
  claim every reading: Selection {
    if leads_to(@standings, reading, rivalries.conflicts) and reading.left_out.has(clue) {
      any at in result { rules_out(rivalries.conflicts[at], clue, reading.left_out) }
    }
  }

  var ways = List<Size>(), scanned = 0
  for done, conflict in rivalries.of_clue[clue] {
    invariant every at in rivalries.of_clue[clue][..done] {
      ways.has(at) or any rival in rivalries.conflicts[at].clues {
        rival != clue and @standings[rival] is not :open | :kept
      }
    }

    rivals = rivalries.conflicts[conflict].clues
    lost = rivals.find_where(rival => rival != clue and @standings[rival] is not :open | :kept)
    if lost is none { ways.push(conflict) }
    scanned += lost else rivals.size
  }

  effort.count(:fetch_conflict, rivalries.of_clue[clue].size)
  effort.count(:scan_clue, scanned)

  prove every reading: Selection {
    every at, conflict in rivalries.conflicts {
      if leads_to(@standings, reading, rivalries.conflicts)
          and rules_out(conflict, clue, reading.left_out) {
        ways.has(at)
      }
    }
  } by {
    prove rivalries.of_clue[clue].has(at)
    prove every rival in conflict.clues { rival == clue or @standings[rival] is :open | :kept }
  }

  ways
}

// Keeps more clues until every unwanted one is ruled out, or returns none if that can't be done.
fn rule_out_unwanted(draft: Draft, rivalries: Rivalries, edit effort: Effort) -> Draft? {
  proved require is_valid(draft, rivalries)
  claim if succeeds and result is some(found) {
    is_valid(found, rivalries) and not found.standings.has(:unwanted)
  }

  claim if succeeds and result is none {
    every reading: Selection { not leads_to(draft.standings, reading, rivalries.conflicts) }
  }

  var choices = List<(Size, List<Size>)>()
  for clue, standing in draft.standings {
    invariant choices.size > 0 or not draft.standings[..clue].has(:unwanted)
    invariant every choice in choices {
      covers_every_way(choice.0, choice.1, draft.standings, rivalries.conflicts)
    }

    if standing is :unwanted {
      choices.push((clue, draft.ways_to_rule_out(clue, rivalries, edit effort)))
    }
  }

  // The clue with the fewest ways goes first, to reach a dead end as early as possible.
  (clue, ways) = choices.min_by(choice => choice.1.size) else return draft
  for done, conflict in ways {
    invariant covers_every_way(clue, ways[done..], draft.standings, rivalries.conflicts)

    effort.spend(:fill_draft, draft.standings.size + draft.missing.size)
    var next = copy draft
    if not next.keep_all(rivalries.conflicts[conflict].clues, clue, rivalries, edit effort) {
      continue
    }

    if rule_out_unwanted(next, rivalries, edit effort) is some(found) { return found }
  }

  none
}

// Finds a reading that has `kept` and lacks `unwanted`, and returns all of the clues that it lacks.
pub fn find(
  rivalries: Rivalries,
  kept: [Size],
  unwanted: [Size],
  edit effort: Effort,
) -> List<Size>? {
  claim if succeeds and result is some(left_out) { settles(left_out, rivalries.conflicts) }
  claim if succeeds and result is none {
    every reading: Selection {
      not (settles(reading.left_out, rivalries.conflicts) and answers(reading, kept, unwanted))
    }
  }

  effort.spend(:fill_draft, rivalries.of_clue.size + rivalries.conflicts.size)
  var draft = Draft {
    standings: List.filled(rivalries.of_clue.size, Standing.open),
    missing: rivalries.conflicts.map(conflict => Int(conflict.clues.size)),
  }

  for clue in unwanted {
    invariant every at, standing in draft.standings {
      standing is :open or (standing is :unwanted and unwanted.has(at))
    }

    draft.standings[clue] = :unwanted
  }

  prove every conflict in rivalries.conflicts {
    count_missing(draft.standings, conflict) == conflict.clues.size
  }

  prove every reading: Selection {
    if settles(reading.left_out, rivalries.conflicts) and answers(reading, kept, unwanted) {
      leads_to(draft.standings, reading, rivalries.conflicts)
    }
  }

  if not draft.keep_all(kept, none, rivalries, edit effort) { return none }
  draft = try rule_out_unwanted(draft, rivalries, edit effort)

  effort.count(:keep_clue, rivalries.of_clue.size)
  var left_out = List<Size>()
  for clue in 0..rivalries.of_clue.size {
    invariant is_valid(draft, rivalries) and not draft.standings.has(:unwanted)
    invariant every at in left_out { at < clue and is_ruled_out(draft.standings, at) }
    invariant every at in 0..clue { is_kept(draft.standings, at) or left_out.has(at) }

    if not draft.keep(clue, rivalries, edit effort) { left_out.push(clue) }
  }

  left_out
}
