// A *reading* keeps clues until no other can be added without a conflict. This module finds one
// that has some given clues and lacks others.
import ./conflicts { Conflict }
import ./effort { Effort }

// All of the conflicts, and for each clue, the positions of those that it's in.
pub type Rivalries { conflicts: [Conflict], of_clue: List<List<Size>> }

pub fn Rivalries.new(clue_count: Size, conflicts: [Conflict]) -> Rivalries {
  var of_clue = List.filled(clue_count, List<Size>())
  for at, conflict in conflicts {
    for clue in conflict.clues { of_clue[clue].push(at) }
  }

  Rivalries { conflicts, of_clue }
}

pub fn Rivalries.is_disputed(self, clue: Size) -> Bool { not @of_clue[clue].is_empty() }

type Standing =
  | open
  | kept
  | unwanted   // It has to be left out, but nothing that's kept rules it out yet.
  | ruled_out  // All the rest of one of its conflicts is kept.

// Part of a reading. `missing` counts the clues of each conflict that aren't kept.
type Draft { standings: List<Standing>, missing: List<Int> }

// Returns false if the clue can't be kept.
fn Draft.keep(edit self, clue: Size, rivalries: Rivalries) -> Bool {
  if @standings[clue] is not :open { return @standings[clue] is :kept }
  @standings[clue] = :kept
  for conflict in rivalries.of_clue[clue] {
    @missing[conflict] -= 1
    if @missing[conflict] > 1 { continue }
    for rival in rivalries.conflicts[conflict].clues {
      if @standings[rival] is not :kept { @standings[rival] = :ruled_out }
    }
  }

  true
}

// Returns the conflicts that might still rule out the clue.
fn Draft.ways_to_rule_out(self, clue: Size, rivalries: Rivalries) -> List<Size> {
  rivalries.of_clue[clue].filter(conflict => {
    rivalries.conflicts[conflict].clues.all(
      rival => rival == clue or @standings[rival] is :open | :kept
    )
  })
}

// Keeps more clues until every unwanted one is ruled out, or returns none if that can't be done.
fn rule_out_unwanted(draft: Draft, rivalries: Rivalries, edit effort: Effort) -> Draft? {
  var choices = List<(Size, List<Size>)>()
  for clue, standing in draft.standings {
    if standing is :unwanted {
      choices.push((clue, draft.ways_to_rule_out(clue, rivalries)))
    }
  }

  // The clue with the fewest ways goes first, to reach a dead end as early as possible.
  (clue, ways) = choices.min_by(choice => choice.1.size) else return draft
  for conflict in ways {
    effort.spend(draft.standings.size + draft.missing.size)
    var next = copy draft
    rivals = rivalries.conflicts[conflict].clues
    if not rivals.all(rival => rival == clue or next.keep(rival, rivalries)) { continue }
    if rule_out_unwanted(next, rivalries, edit effort) is some(found) { return found }
  }

  none
}

// Finds a reading that has `kept` and lacks `unwanted`, and returns all of the clues that it lacks.
pub fn find(
  rivalries: Rivalries,
  kept: [Size],
  unwanted: [Size],
  edit effort: Effort,
) -> List<Size>? {
  effort.spend(rivalries.conflicts.size)
  var draft = Draft {
    standings: List.filled(rivalries.of_clue.size, Standing.open),
    missing: rivalries.conflicts.map(conflict => Int(conflict.clues.size)),
  }

  for clue in unwanted { draft.standings[clue] = :unwanted }
  if not kept.all(clue => draft.keep(clue, rivalries)) { return none }
  draft = try rule_out_unwanted(draft, rivalries, edit effort)

  var left_out = List<Size>()
  for clue in 0..rivalries.of_clue.size {
    if not draft.keep(clue, rivalries) { left_out.push(clue) }
  }

  left_out
}
