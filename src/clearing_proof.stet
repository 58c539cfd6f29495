// Why the sets with the fewest remarks are enough, and why each of their remarks is in doubt.
part of clearing

spec fn is_within(part: Conflict, whole: Conflict) -> Bool {
  every clue in part.clues { whole.clues.has(clue) }
}

spec fn is_smaller(part: Conflict, whole: Conflict) -> Bool {
  is_within(part, whole) and part.clues.size < whole.clues.size
}

proof fn lacking_one_is_smaller(part: Conflict, whole: Conflict, clue: Size) {
  require is_within(part, whole), whole.clues.has(clue)
  claim part.clues.has(clue) or is_smaller(part, whole)

  pigeonhole(part.clues, at => at, whole.clues)
}

spec fn has_one_within(whole: Conflict, sets: [Conflict]) -> Bool {
  any part in sets { is_smaller(part, whole) }
}

spec fn has_smallest_within(whole: Conflict, sets: [Conflict]) -> Bool {
  any part in sets { is_within(part, whole) and not has_one_within(part, sets) }
}

proof fn one_is_smallest(whole: Conflict, sets: [Conflict]) {
  require sets.has(whole)
  decreases whole.clues.size
  claim has_smallest_within(whole, sets)

  if sets.find_where(part => is_smaller(part, whole)) is some(at) {
    one_is_smallest(sets[at], sets)
  }
}

spec fn Comparison.has_pair(self, part: Int, whole: Int) -> Bool {
  (any at in @parts { at == part }) and any at in @wholes { at == whole }
}

spec fn starts_within(part: Conflict, whole: Conflict, depth: Int) -> Bool {
  every at, clue in part.clues { at >= depth or whole.clues.has(clue) }
}

spec fn Comparison.is_sound(self, sets: [Conflict]) -> Bool {
  (every whole in @wholes { whole < sets.size }) and every part in @parts {
    part < sets.size
      and sets[part].clues.size >= @depth
      and every whole in @wholes { starts_within(sets[part], sets[whole], @depth) }
  }
}

spec fn is_listed(at: Size, clue: Size, holders: Holders) -> Bool {
  holders.get(clue) is some(listed) and listed.has(at)
}

spec fn is_listed_for(wanted: Set<Size>, at: Size, set: Conflict, holders: Holders) -> Bool {
  every clue in set.clues { is_listed(at, clue, holders) or not wanted.has(clue) }
}

spec fn really_hold(holders: Holders, among: [Size], sets: [Conflict]) -> Bool {
  every clue, listed in holders {
    every at in listed {
      among.has(at) and at < sets.size and sets[at].clues.has(clue)
    }
  }
}

spec fn has_only_remarks_of(part: Conflict, whole: Conflict, clues: [Clue]) -> Bool {
  every at in part.clues { whole.clues.has(at) or not is_remark(at, clues) }
}

spec fn have_same_remarks(sets: [Conflict], found: [Conflict], clues: [Clue]) -> Bool {
  sets.size == found.size and every at, set in sets {
    has_only_remarks_of(set, found[at], clues) and has_only_remarks_of(found[at], set, clues)
  }
}

// Whether these are some of `found`, and each of `found` has all the remarks of one of them.
spec fn stand_for(chosen: [Conflict], found: [Conflict], clues: [Clue]) -> Bool {
  (every conflict in chosen { found.has(conflict) }) and every whole in found {
    any part in chosen { has_only_remarks_of(part, whole, clues) }
  }
}

// The set's other remarks have no whole conflict among them, so they fit with the records. A
// reading that's filled out from there can't have this one too.
proof fn some_reading_lacks_it(
  remark: Size,
  at: Int,
  remarks: [Conflict],
  found: [Conflict],
  clues: [Clue],
  event_count: Int,
) {
  require are_complete(found, clues, event_count), remarks.size == found.size, 0 <= at < found.size
  require every place, conflict in found { remarks[place].has_remarks_of(conflict, clues) }
  require is_real(found[at], clues, event_count), remarks[at].clues.has(remark)
  require not has_one_within(remarks[at], remarks)
  claim some_reading_lacks(clues, event_count, remark)

  spec start = Selection {
    left_out: every_remark(clues)
      .filter(other => other == remark or not remarks[at].clues.any(own => own == other)),
  }

  prove every other in remarks {
    any clue in other.clues { start.left_out.has(clue) }
  } by {
    if is_within(other, remarks[at]) { lacking_one_is_smaller(other, remarks[at], remark) }
  }

  the_rest_fit(start, found, clues, event_count)
  filling_makes_reading(start.left_out, clues, event_count)
  spec reading = Selection { left_out: filled_out(start.left_out, clues, event_count) }
  prove any clue in found[at].clues { reading.left_out.has(clue) }
  prove every clue in found[at].clues { clue == remark or not start.left_out.has(clue) }
}
