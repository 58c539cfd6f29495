// Clears the remarks that aren't in doubt. A set of remarks that clash isn't a conflict if fewer of
// them already clash, given the records.
part clearing_proof

import ./clue { Clue, Selection, are_within }
import ./conflicts {
  Conflict, Findings, are_complete, are_enough, is_in_doubt, is_real, is_remark, the_rest_fit,
}
import ./effort { Effort, TooTangled }
import ./loops
import ./meaning { every_remark, filled_out, filling_makes_reading, some_reading_lacks }

// The records have to fit together, and so does each remark with them.
pub fn find_conflicts(event_count: Size, clues: [Clue], steps: Size) -> Findings {
  proved require are_within(clues, event_count)
  claim every conflict in result.conflicts { is_real(conflict, clues, event_count) }
  claim if result.is_complete {
    are_enough(result.conflicts, clues, event_count)
      and every conflict in result.conflicts { is_in_doubt(conflict, clues, event_count) }
  }

  found = conflicts.find(event_count, clues, Effort(steps))
  if found.is_complete {
    in_doubt = with_fewest_remarks(found.conflicts, clues, proof_only(event_count))
    return Findings { conflicts: without_bystanders(in_doubt, clues), is_complete: true }
  }

  if not clues.any(clue => clue.is_record) { return found }
  pared = pared_down(found.conflicts, event_count, clues, Effort(steps))
  Findings { conflicts: pared, is_complete: false }
}

fn with_fewest_remarks(
  found: [Conflict],
  clues: [Clue],
  event_count: ProofOnly<Size>,
) -> List<Conflict> {
  proved require are_complete(found, clues, event_count)
  proved require every conflict in found { is_real(conflict, clues, event_count) }
  claim stand_for(result, found, clues)
  claim every conflict in result { is_in_doubt(conflict, clues, event_count) }

  remarks = found.map(conflict => conflict.without_records(clues))
  chosen = smallest(remarks)
  prove every at in chosen {
    every remark in found[at].clues {
      if is_remark(remark, clues) { some_reading_lacks(clues, event_count, remark) }
    }
  } by {
    some_reading_lacks_it(remark, at, remarks, found, clues, event_count)
  }

  picked(chosen, found, proof_only(remarks), proof_only(clues))
}

// A record is a bystander if it only leads from one event that's after the interview to another.
fn without_bystanders(found: [Conflict], clues: [Clue]) -> List<Conflict> {
  claim stand_for(result, found, clues)

  if not found.any(conflict => conflict.clues.any(at => clues[at].is_cutoff)) { return found }
  shown = found.map(conflict => with_cutoffs_alike(conflict, clues))
  picked(smallest(shown), found, proof_only(shown), proof_only(clues))
}

// Returns the conflicts at the chosen positions.
fn picked(
  chosen: [Size],
  found: [Conflict],
  sets: ProofOnly<[Conflict]>,
  clues: ProofOnly<[Clue]>,
) -> List<Conflict> {
  proved require have_same_remarks(sets, found, clues) and every at in chosen { at < sets.size }
  proved require every set in sets {
    any at in chosen { is_within(sets[at], set) }
  }

  claim stand_for(result, found, clues)
  claim every conflict in result {
    any at in chosen { conflict == found[at] }
  }

  kept = chosen.map(at => found[at])
  prove every place, whole in found {
    any at in chosen { has_only_remarks_of(found[at], whole, clues) }
  } by {
    prove any at in chosen { is_within(sets[at], sets[place]) }
  }

  kept
}

// Gives every cutoff the same position, which is past the last clue.
fn with_cutoffs_alike(conflict: Conflict, clues: [Clue]) -> Conflict {
  claim has_only_remarks_of(result, conflict, clues)
    and has_only_remarks_of(conflict, result, clues)

  others = conflict.clues.filter(at => not clues[at].is_cutoff)
  if others.size == conflict.clues.size { return conflict }
  Conflict { ..conflict, clues: others + [clues.size] }
}

// Positions of sets. Each of `wholes` has the first `depth` clues of each of `parts`.
data Comparison { parts: List<Size>, wholes: List<Size>, depth: Size }

// Returns the positions of the sets that have no smaller one within them. There can be too many to
// compare in pairs, so those that begin alike are compared together.
fn smallest(sets: [Conflict]) -> List<Size> {
  claim every at in result { at < sets.size and not has_one_within(sets[at], sets) }
  claim every set in sets {
    any at in result { is_within(sets[at], set) }
  }

  positions = List.filled_by(sets.size, at => Size(at))
  var has_smaller = List.filled(sets.size, false)
  var waiting: List<Comparison> = [Comparison { parts: positions, wholes: positions, depth: 0 }]
  while waiting.pop() is some(comparison) {
    invariant has_smaller.size == sets.size and every other in waiting { other.is_sound(sets) }
    invariant every whole, set in sets {
      if has_smaller[whole] {
        has_one_within(set, sets)
      } else {
        every part, other in sets {
          if is_smaller(other, set) {
            any later in waiting { later.has_pair(part, whole) }
          }
        }
      }
    }

    comparison.mark(edit has_smaller, sets)
    waiting += comparison.deeper(sets, has_smaller)
  }

  prove every set in sets { has_smallest_within(set, sets) } by { one_is_smallest(set, sets) }
  positions.filter(at => not has_smaller[at])
}

// A part that has no more clues is within all of the wholes.
fn Comparison.mark(self, edit has_smaller: [Bool], sets: [Conflict]) {
  proved require @is_sound(sets) and has_smaller.size == sets.size
  claim every at, set in sets {
    has_smaller[at] == old has_smaller[at] or (has_smaller[at] and has_one_within(set, sets))
  }

  claim every part in @parts {
    every whole in @wholes {
      if sets[part].clues.size == @depth and is_smaller(sets[part], sets[whole]) {
        has_smaller[whole]
      }
    }
  }

  part = @parts.first_where(at => sets[at].clues.size == @depth) else return
  for whole in @wholes {
    if sets[whole].clues.size > sets[part].clues.size { has_smaller[whole] = true }
  }
}

// Splits the parts by their next clue, and leaves out the wholes that have been decided.
fn Comparison.deeper(self, sets: [Conflict], is_decided: [Bool]) -> List<Comparison> {
  proved require @is_sound(sets) and is_decided.size == sets.size
  claim every next in result { next.is_sound(sets) }
  claim every part in @parts {
    every whole in @wholes {
      if sets[part].clues.size > @depth and is_within(sets[part], sets[whole]) {
        is_decided[whole] or any next in result { next.has_pair(part, whole) }
      }
    }
  }

  var found = List<Comparison>()
  by_next = @parts.group_by(at => sets[at].clues.get(@depth))
  wanted = Set.of(by_next.filter_map((next, _) => next))
  holders = holders_of(wanted, @wholes.filter(at => not is_decided[at]), sets)
  for next, parts in by_next {
    invariant every other in found { other.is_sound(sets) }
    invariant every part in @parts {
      every whole in @wholes {
        if sets[part].clues.get(@depth) is some(own)
            and sets[whole].clues.has(own)
            and not _rest.has(own) {
          is_decided[whole] or any other in found { other.has_pair(part, whole) }
        }
      }
    }

    wholes = holders.get(next else continue) else continue
    found.push(Comparison { parts, wholes, depth: @depth + 1 })
  }

  found
}

// For some clues, the positions of sets that have them.
type Holders = Map<Size, List<Size>>

fn holders_of(wanted: Set<Size>, among: [Size], sets: [Conflict]) -> Holders {
  proved require every at in among { at < sets.size }
  claim really_hold(result, among, sets)
  claim every at in among { is_listed_for(wanted, at, sets[at], result) }

  var holders = Holders()
  for done, at in among {
    invariant really_hold(holders, among, sets)
    invariant every earlier in among[..done] {
      is_listed_for(wanted, earlier, sets[earlier], holders)
    }

    in_common = clues_in_both(wanted, sets[at])
    for count, clue in in_common {
      invariant really_hold(holders, among, sets)
      invariant every earlier in among[..done] {
        is_listed_for(wanted, earlier, sets[earlier], holders)
      }

      invariant every other in in_common[..count] { is_listed(at, other, holders) }

      holders.get_or_insert(clue, []).push(at)
    }
  }

  holders
}

// Either may have thousands, so this goes through the shorter.
fn clues_in_both(wanted: Set<Size>, set: Conflict) -> List<Size> {
  claim every clue: Size {
    result.has(clue) == (wanted.has(clue) and set.clues.has(clue))
  }

  if wanted.size < set.clues.size { return wanted.keys().filter(clue => set.has(clue)) }
  set.clues.filter(clue => wanted.has(clue))
}

// A search that gave up may not have reached the smaller sets, so this looks inside those that it
// found, by leaving out each remark in turn. It does the first, and as many more as effort allows.
fn pared_down(
  found: [Conflict],
  event_count: Size,
  clues: [Clue],
  take effort: Effort,
) -> List<Conflict> {
  proved require are_within(clues, event_count)
  proved require every conflict in found { is_real(conflict, clues, event_count) }
  claim every conflict in result { is_real(conflict, clues, event_count) }

  orders = clues.map(clue => clue.as_order())
  var in_years = loops.fit_records(event_count, clues) catch _ { panic("the records add up") }
  var in_order = loops.fit_records(event_count, orders) catch _ {
    panic("the records are in order")
  }

  var pared = Set<Conflict>()
  for whole in found {
    var least = copy whole

    // A cutoff can't be left out, but trying to finds the loop afresh, with no bystander.
    for spared in whole.clues.filter(at => clues[at].is_cutoff or not clues[at].is_record) {
      if not least.clues.has(spared) { continue }
      rest = least.clues.filter(at => at != spared and not clues[at].is_record)
      if in_years.loop_with(rest, clues, event_count) is some(smaller) {
        least = Conflict { clues: smaller.clues, fault: :misses_by(smaller.years) }
      } else if in_order.loop_with(rest, orders, event_count) is some(smaller) {
        least = Conflict { clues: smaller.clues, fault: :circular_order }
      }
    }

    pared.add(least)
    effort.spend(:refit_clue, whole.clues.size * clues.size) catch TooTangled(_) { break }
  }

  pared.keys()
}
