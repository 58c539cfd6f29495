// Why a group can be dated apart from the rest. A life for the whole interview gives one for the
// group, and one for the group can be put in its place, since no other clue names its events.
part of groups

pub spec fn Group.part_of_life(self, life: Life) -> Life {
  Life { years: @events.map(event => life.years.get(event) else 0) }
}

spec fn Group.put_in_life(self, own: Life, life: Life) -> Life {
  Life {
    years: range_list(0, life.years.size).map(event => {
      if @events.find_where(member => member == event) is some(place) {
        own.years.get(place) else 0
      } else {
        life.years[event]
      }
    }),
  }
}

// Returns the group's own positions for those of its clues that are left out.
pub spec fn Group.own_positions(self, left_out: [Int]) -> [Int] {
  claim every at in result { 0 <= at < @sources.size }
  claim every at, source in @sources { result.has(at) == left_out.has(source) }

  range_list(0, @sources.size).filter(at => left_out.has(@sources[at]))
}

// Whether each of the group's clues that's in `left_out` is in `own` too.
spec fn Group.drops_more(self, own: [Int], left_out: [Int]) -> Bool {
  every at, source in @sources {
    if left_out.has(source) { own.has(at) }
  }
}

// Whether `left_out` has all that `own` has within the group, and all that `others` has outside it.
pub spec fn Group.drops_both(
  self,
  left_out: [Int],
  own: [Int],
  others: [Int],
  clue_count: Int,
) -> Bool {
  (every at, source in @sources {
    if own.has(at) { left_out.has(source) }
  })
    and every at in 0..clue_count {
      if others.has(at) {
        left_out.has(at) or any source in @sources { source == at }
      }
    }
}

proof fn whole_is_true(
  group: Group,
  own: [Clue],
  clues: [Clue],
  part: Life,
  life: Life,
  own_out: [Int],
  others: [Int],
  left_out: [Int],
) {
  spec whole = group.put_in_life(part, life)

  require group.has_share(own, clues, life.years.size), part.years.size == group.events.size
  require allow_without(own, own_out, part), allow_without(clues, others, life)
  require group.drops_both(left_out, own_out, others, clues.size)

  claim whole.years.size == life.years.size and allow_without(clues, left_out, whole)
  claim every place, event in group.events { whole.years[event] == part.years[place] }
}

proof fn part_agrees(
  group: Group,
  own: [Clue],
  clues: [Clue],
  event_count: Int,
  own_out: [Int],
  left_out: [Int],
) {
  require group.has_share(own, clues, event_count), group.drops_more(own_out, left_out)
  claim if agree_without(clues, left_out, event_count) {
    agree_without(own, own_out, group.events.size)
  }

  claim every place, event in group.events {
    every year: Int {
      if is_possible_without(clues, left_out, event_count, event, year) {
        is_possible_without(own, own_out, group.events.size, place, year)
      }
    }
  }

  prove every life: Life {
    if life.years.size == event_count and allow_without(clues, left_out, life) {
      allow_without(own, own_out, group.part_of_life(life))
    }
  }
}

proof fn whole_agrees(
  group: Group,
  own: [Clue],
  clues: [Clue],
  event_count: Int,
  own_out: [Int],
  others: [Int],
  left_out: [Int],
) {
  require group.has_share(own, clues, event_count), agree_without(clues, others, event_count)
  require group.drops_both(left_out, own_out, others, clues.size)
  claim if agree_without(own, own_out, group.events.size) {
    agree_without(clues, left_out, event_count)
  }

  claim every place, event in group.events {
    every year: Int {
      if is_possible_without(own, own_out, group.events.size, place, year) {
        is_possible_without(clues, left_out, event_count, event, year)
      }
    }
  }

  prove every life: Life {
    every part: Life {
      if life.years.size == event_count
          and allow_without(clues, others, life)
          and part.years.size == group.events.size
          and allow_without(own, own_out, part) {
        agree_without(clues, left_out, event_count) and every place, event in group.events {
          is_possible_without(clues, left_out, event_count, event, part.years[place])
        }
      }
    }
  } by {
    whole_is_true(group, own, clues, part, life, own_out, others, left_out)
  }
}

proof fn part_fits(group: Group, clues: [Clue], event_count: Int, own_out: [Int], left_out: [Int]) {
  require group.is_part_of(clues, event_count), group.drops_more(own_out, left_out)
  claim if fit_without(clues, left_out, event_count) {
    fit_without(group.clues, own_out, group.events.size)
  }

  part_agrees(group, group.clues, clues, event_count, own_out, left_out)
  part_agrees(group, orders_in(group.clues), orders_in(clues), event_count, own_out, left_out)
}

pub proof fn own_records_fit(group: Group, clues: [Clue], event_count: Int) {
  require group.is_part_of(clues, event_count), records_fit(clues, event_count)
  claim records_fit(group.clues, group.events.size)

  records_fit_alone(clues, every_remark(clues), event_count)
  part_fits(group, clues, event_count, every_remark(group.clues), every_remark(clues))
}

pub proof fn whole_fits(
  group: Group,
  clues: [Clue],
  event_count: Int,
  own_out: [Int],
  others: [Int],
  left_out: [Int],
) {
  require group.is_part_of(clues, event_count), fit_without(clues, others, event_count)
  require group.drops_both(left_out, own_out, others, clues.size)
  claim if fit_without(group.clues, own_out, group.events.size) {
    fit_without(clues, left_out, event_count)
  }

  whole_agrees(group, group.clues, clues, event_count, own_out, others, left_out)
  whole_agrees(
    group,
    orders_in(group.clues),
    orders_in(clues),
    event_count,
    own_out,
    others,
    left_out,
  )
}

proof fn part_is_reading(group: Group, clues: [Clue], event_count: Int, left_out: [Int]) {
  spec own_out = group.own_positions(left_out)

  require group.is_part_of(clues, event_count), is_reading(left_out, clues, event_count)

  claim is_reading(own_out, group.clues, group.events.size)

  part_fits(group, clues, event_count, own_out, left_out)
  prove every at in own_out {
    not fit_without(group.clues, all_but(own_out, at), group.events.size)
  } by {
    whole_fits(
      group,
      clues,
      event_count,
      all_but(own_out, at),
      left_out,
      all_but(left_out, group.sources[at]),
    )
  }
}

// Returns a reading of the whole interview that has just the same of the group's clues.
spec fn Group.whole_reading(self, own_out: [Int], clues: [Clue], event_count: Int) -> [Int] {
  filled_out(@just(own_out, clues), clues, event_count)
}

// Leaves out what `own_out` does, and every remark that's outside the group.
spec fn Group.just(self, own_out: [Int], clues: [Clue]) -> [Int] {
  claim every at, clue in clues { result.has(at) != (clue.is_record or @keeps(at, own_out)) }

  range_list(0, clues.size).filter(at => not (clues[at].is_record or @keeps(at, own_out)))
}

spec fn Group.keeps(self, clue: Int, own_out: [Int]) -> Bool {
  any at, source in @sources { source == clue and not own_out.has(at) }
}

proof fn whole_is_reading(group: Group, clues: [Clue], event_count: Size, own_out: [Int]) {
  spec left_out = group.whole_reading(own_out, clues, event_count)

  require group.is_part_of(clues, event_count), is_reading(own_out, group.clues, group.events.size)
  require records_fit(clues, event_count)

  claim is_reading(left_out, clues, event_count)
    and group.drops_both(left_out, own_out, left_out, clues.size)

  spec start = group.just(own_out, clues)
  prove every at, source in group.sources { group.keeps(source, own_out) != own_out.has(at) }
  records_fit_alone(clues, every_remark(clues), event_count)
  whole_fits(group, clues, event_count, own_out, every_remark(clues), start)
  filling_makes_reading(start, clues, event_count)
  prove every at, source in group.sources {
    if own_out.has(at) { left_out.has(source) }
  } by {
    if not left_out.has(source) {
      part_fits(group, clues, event_count, all_but(own_out, at), left_out)
    }
  }
}

pub proof fn whole_lacks_it(group: Group, clues: [Clue], event_count: Size, at: Int) {
  require group.is_part_of(clues, event_count), records_fit(clues, event_count)
  require 0 <= at < group.sources.size
  claim if some_reading_lacks(group.clues, group.events.size, at) {
    some_reading_lacks(clues, event_count, group.sources[at])
  }

  prove every own: Selection {
    if is_reading(own.left_out, group.clues, group.events.size) and own.left_out.has(at) {
      some_reading_lacks(clues, event_count, group.sources[at])
    }
  } by {
    whole_is_reading(group, clues, event_count, own.left_out)
  }
}

// An event has the same years in its group as in the whole interview.
pub proof fn group_allows_the_same(
  group: Group,
  clues: [Clue],
  event_count: Size,
  place: Int,
  year: Int,
) {
  require group.is_part_of(clues, event_count), 0 <= place < group.events.size
  require records_fit(clues, event_count), Int.min_value() <= year <= Int.max_value()
  claim some_reading_allows(group.clues, group.events.size, place, year)
    == some_reading_allows(clues, event_count, group.events[place], year)

  prove every reading: Selection {
    if is_reading(reading.left_out, clues, event_count)
        and is_possible_without(clues, reading.left_out, event_count, group.events[place], year) {
      some_reading_allows(group.clues, group.events.size, place, year)
    }
  } by {
    spec own = Selection { left_out: group.own_positions(reading.left_out) }
    part_is_reading(group, clues, event_count, reading.left_out)
    part_agrees(group, group.clues, clues, event_count, own.left_out, reading.left_out)
  }

  prove every own: Selection {
    if is_reading(own.left_out, group.clues, group.events.size)
        and is_possible_without(group.clues, own.left_out, group.events.size, place, year) {
      some_reading_allows(clues, event_count, group.events[place], year)
    }
  } by {
    spec reading = Selection { left_out: group.whole_reading(own.left_out, clues, event_count) }
    whole_is_reading(group, clues, event_count, own.left_out)
    whole_agrees(
      group, group.clues, clues, event_count, own.left_out, reading.left_out, reading.left_out,
    )
  }
}
