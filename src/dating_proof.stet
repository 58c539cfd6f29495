// What it means for a date to be right, and why what's found in a group is right for the interview.
part of dating

pub spec fn Date.listed(self) -> [Version] {
  match self {
    :agreed(version) => [version]
    :disputed(versions) | :any_year(versions) => versions
    :undated(_) | :tangled => []
  }
}

pub spec fn Date.allows(self, year: Int) -> Bool {
  if self is :undated(years) { years.has(year) } else { any_allows(@listed(), year) }
}

pub spec fn Date.is_exact(self, clues: [Clue], event_count: Int, event: Int) -> Bool {
  self is :tangled or every year: Int {
    @allows(year) == some_reading_allows(clues, event_count, event, year)
  }
}

pub spec fn Date.is_supported(self, clues: [Clue], event: Int) -> Bool {
  every version in @listed() {
    (every at in version.support { at < clues.size })
      and pin_down(version.support, clues, event, version.years)
  }
}

pub spec fn Dating.is_right(self, clues: [Clue]) -> Bool {
  (every conflict in @conflicts { is_real(conflict, clues, @dates.size) })
    and (if @has_every_conflict {
      every conflict in @conflicts { is_in_doubt(conflict, clues, @dates.size) }
    })
    and every event, date in @dates {
      date.is_exact(clues, @dates.size, event) and date.is_supported(clues, event)
    }
}

// Whether `sources` are the interview's positions for just these clues of the group.
spec fn are_sources(sources: [Size], own: [Size], group: Group) -> Bool {
  (every at in own { at < group.sources.size and sources.has(group.sources[at]) })
    and every source in sources {
      any at in own { group.sources.get(at) == source }
    }
}

spec fn is_copy(version: Version, own: Version, group: Group) -> Bool {
  version.years == own.years and are_sources(version.support, own.support, group)
}

spec fn Date.is_right_in(self, group: Group, place: Int) -> Bool {
  @is_exact(group.clues, group.events.size, place)
    and every version in @listed() { is_supported_in(version, group, place) }
}

spec fn is_supported_in(version: Version, group: Group, place: Int) -> Bool {
  any own: Version {
    is_copy(version, own, group) and pin_down(own.support, group.clues, place, own.years)
  }
}

// There's always a reading, and it has to put the event in the one year that the records allow.
proof fn one_year_is_exact(found: [Range], clues: [Clue], remarks: [Int], event: Int) {
  spec event_count = found.size
  spec years = found.get(event)?.years else Span {}

  require every at, clue in clues { remarks.has(at) != clue.is_record }
  require fit_without(clues, remarks, event_count), 0 <= event < event_count
  require are_ranges_without(found, clues, remarks, event_count),
    include_every_life(found, clues, remarks)

  claim every year: Int {
    if years.is_one_year() {
      years.has(year) == some_reading_allows(clues, event_count, event, year)
    }
  }

  spec some_reading = Selection { left_out: filled_out(remarks, clues, event_count) }
  filling_makes_reading(remarks, clues, event_count)

  prove every life: Life {
    if life.years.size == event_count and allow_without(clues, some_reading.left_out, life) {
      years.has(life.years[event])
    }
  }
}

proof fn versions_are_exact(
  versions: [Version],
  found: [Conflict],
  clues: [Clue],
  event_count: Int,
  event: Int,
  all_years: Span,
) {
  require is_on_record(all_years, clues, event)
  require are_the_rivals(found, clues, event_count),
    are_from_readings(versions, clues, found, event_count, event)
  require every reading: Selection {
    every year: Int {
      if all_years.has(year) and is_allowed_by(reading, clues, found, event_count, event, year) {
        any_allows(versions, year)
      }
    }
  }

  claim every year: Int {
    any_allows(versions, year) == some_reading_allows(clues, event_count, event, year)
  }

  // The search only sees the rivals, and this is what ties them to the readings.
  prove every reading: Selection {
    settles(reading.left_out, found) == is_reading(reading.left_out, clues, event_count)
  } by {
    settling_is_reading(reading.left_out, found, clues, event_count)
  }
}

proof fn odds_hold_outside(
  sources: [Size],
  own: [Size],
  group: Group,
  own_clues: [Clue],
  clues: [Clue],
  event_count: Int,
) {
  require group.has_share(own_clues, clues, event_count), are_sources(sources, own, group)
  claim if are_at_odds(own, own_clues, group.events.size) {
    are_at_odds(sources, clues, event_count)
  }

  prove every life: Life {
    if life.years.size == event_count and are_true_of(sources, clues, life) {
      are_true_of(own, own_clues, group.part_of_life(life))
    }
  }
}

proof fn date_holds_outside(
  date: Date,
  group: Group,
  place: Int,
  clues: [Clue],
  event_count: Size,
) {
  require group.is_part_of(clues, event_count),
    records_fit(clues, event_count),
    0 <= place < group.events.size,
    date.is_right_in(group, place)
  claim date.is_exact(clues, event_count, group.events[place])
    and date.is_supported(clues, group.events[place])

  prove every year: Int {
    some_reading_allows(group.clues, group.events.size, place, year)
      == some_reading_allows(clues, event_count, group.events[place], year)
  } by {
    group_allows_the_same(group, clues, event_count, place, year)
  }

  prove every version in date.listed() {
    every own: Version {
      every life: Life {
        if is_copy(version, own, group) and are_true_of(version.support, clues, life) {
          are_true_of(own.support, group.clues, group.part_of_life(life))
        }
      }
    }
  }
}

// Whether leaving out a remark of each of these conflicts is enough to make the group's clues fit.
spec fn cover(conflicts: [Conflict], group: Group, clues: [Clue]) -> Bool {
  every selection: Selection {
    if break_by_remarks(selection.left_out, conflicts, clues) {
      fit_without(group.clues, group.own_positions(selection.left_out), group.events.size)
    }
  }
}

spec fn is_searched(clue: Int, searched: [Group]) -> Bool {
  any group in searched {
    any source in group.sources { source == clue }
  }
}

spec fn keeps_only(selection: Selection, searched: [Group], clues: [Clue]) -> Bool {
  every at, clue in clues {
    clue.is_silent() or selection.left_out.has(at) or is_searched(at, searched)
  }
}

// Whether no conflict is missing among the clues of these groups.
spec fn are_complete_for(
  searched: [Group],
  conflicts: [Conflict],
  clues: [Clue],
  event_count: Int,
) -> Bool {
  every selection: Selection {
    if break_by_remarks(selection.left_out, conflicts, clues)
        and keeps_only(selection, searched, clues) {
      fit_without(clues, selection.left_out, event_count)
    }
  }
}

proof fn nothing_is_searched(clues: [Clue], event_count: Size) {
  require are_within(clues, event_count)
  claim are_complete_for([], [], clues, event_count)

  spec life = Life { years: range_list(0, event_count) }
  prove every selection: Selection {
    if keeps_only(selection, [], clues) {
      allow_without(clues, selection.left_out, life)
        and allow_without(orders_in(clues), selection.left_out, life)
    }
  }
}

proof fn one_more_is_searched(
  searched: [Group],
  group: Group,
  before: [Conflict],
  after: [Conflict],
  clues: [Clue],
  event_count: Int,
) {
  require group.is_part_of(clues, event_count),
    are_complete_for(searched, before, clues, event_count)
  require cover(after, group, clues), every conflict in before { after.has(conflict) }
  claim are_complete_for(searched + [group], after, clues, event_count)

  prove every selection: Selection {
    if break_by_remarks(selection.left_out, after, clues)
        and keeps_only(selection, searched + [group], clues) {
      fit_without(clues, selection.left_out, event_count)
    }
  } by {
    spec others = Selection {
      left_out: selection.left_out + group.sources.map(source => Int(source)),
    }

    prove break_by_remarks(others.left_out, before, clues) and keeps_only(others, searched, clues)
    whole_fits(
      group,
      clues,
      event_count,
      group.own_positions(selection.left_out),
      others.left_out,
      selection.left_out,
    )
  }
}
