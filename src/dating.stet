// Dates every event, and finds every conflict. Groups of events that no clue ties together are
// worked out separately, so that a tangle in one costs the others nothing.
part dating_proof

import ./budget { Budget, Patience }
import ./chains { pin_down }
import ./clearing
import ./clue {
  Clue, Life, Selection, agree_without, allow_without, any_time, are_true_of, are_within,
  is_on_record, is_possible_without, is_true_of, remarks_in,
}
import ./conflicts {
  Conflict, Findings, are_enough, break_by_remarks, is_in_doubt, is_real, is_remark, the_rest_fit,
}
import ./effort { Effort, TooTangled }
import ./groups { Group, group_allows_the_same, own_records_fit, whole_fits, whole_lacks_it }
import ./meaning {
  are_at_odds, filled_out, filling_makes_reading, fit_without, is_reading, orders_in, records_fit,
  records_fit_alone, some_reading_allows, some_reading_lacks,
}
import ./ranges { Range, are_traced }
import ./reading {
  are_the_conflicts, are_the_rivals, remarks_are_the_rivals, settles, settling_is_reading,
}
import ./span { Span, any_has }
import ./versions {
  Search, Version, any_allows, are_from_readings, are_ranges_without, is_allowed_by,
  include_every_life, narrow_without, years_in,
}

pub type Date =
  | agreed(Version)     // No conflict makes any difference to its years.
  | disputed(Versions)  // Its years rest on memories that conflict.
  | any_year(Versions)  // Some side rules out a year, but between them they allow every one.
  | undated(Span)       // No reading rules out a year, unless it's after the interview.
  | tangled             // There were too many conflicts to work through.

pub type Versions = List<Version> where it.size > 0

pub fn Date.versions(self) -> List<Version> {
  match self {
    :agreed(version) => [version]
    :disputed(versions) | :any_year(versions) => versions
    :undated(_) | :tangled => []
  }
}

// Returns the years, earliest first, or nothing if it could be any, or is too tangled.
pub fn Date.years(self) -> List<Span> {
  claim every year: Int {
    any_has(result, year) == (self is not :undated(_) | :any_year(_) and @allows(year))
  }

  if self is :any_year(_) { [] } else { years_in(@versions()) }
}

pub data Dating {
  dates: List<Date>,
  conflicts: List<Conflict> = [],
  has_every_conflict: Bool = true,
  // The clues of each group in which the search for conflicts gave up.
  unfinished: List<List<Size>> = [],
}

// The records have to fit together, and so does each remark with them.
pub fn date_events(event_names: [Text], clues: [Clue], patience: Patience = Patience {}) -> Dating {
  proved require records_fit(clues, event_names.size)
  claim result.dates.size == event_names.size
  claim are_within(clues, event_names.size)

  // Unless it's too tangled, an event has every year that some reading allows, and no other.
  claim every event, date in result.dates { date.is_exact(clues, event_names.size, event) }

  // The remarks that support a range keep the event within it, with no help from any other.
  claim every event, date in result.dates { date.is_supported(clues, event) }

  // A conflict's clues can't all be right. Unless it says otherwise, no conflict is missing.
  claim every conflict in result.conflicts { is_real(conflict, clues, event_names.size) }
  claim if result.has_every_conflict { are_enough(result.conflicts, clues, event_names.size) }

  // Nor has any of them a remark that every reading keeps.
  claim if result.has_every_conflict {
    every conflict in result.conflicts { is_in_doubt(conflict, clues, event_names.size) }
  }

  var dating = Dating { dates: List.filled(event_names.size, Date.tangled) }
  parts = groups.split(event_names, clues)
  proof nothing_is_searched(clues, event_names.size)
  for done, group in parts {
    invariant if dating.has_every_conflict {
      are_complete_for(parts[..done], dating.conflicts, clues, event_names.size)
    }

    spec before = dating
    dating.add_group(group, patience, proof_only(clues))
    prove if dating.has_every_conflict {
      are_complete_for(parts[..done] + [group], dating.conflicts, clues, event_names.size)
    } by {
      one_more_is_searched(
        parts[..done],
        group,
        before.conflicts,
        dating.conflicts,
        clues,
        event_names.size,
      )
    }
  }

  prove every at, clue in clues { clue.is_silent() or is_searched(at, parts) }
  dating
}

fn Dating.add_group(edit self, group: Group, patience: Patience, clues: ProofOnly<[Clue]>) {
  proved require clues.size <= Size.max_items()
    and group.is_part_of(clues, @dates.size)
    and records_fit(clues, @dates.size)
    and @is_right(clues)
  claim @dates.size == old @dates.size and @is_right(clues)
  claim every conflict in old @conflicts { @conflicts.has(conflict) }
  claim if @has_every_conflict { old @has_every_conflict and cover(@conflicts, group, clues) }

  findings = clearing.find_conflicts(group.events.size, group.clues, patience.conflict_steps)
  @conflicts += conflicts_with_sources(group, findings.conflicts, clues, proof_only(@dates.size))

  if not findings.is_complete {
    @has_every_conflict = false
    @unfinished.push(group.sources)
  }

  proof own_records_fit(group, clues, @dates.size)
  for place, date in dates_of(group, findings, patience) {
    proof date_holds_outside(date, group, place, clues, @dates.size)
    @dates[group.events[place]] = date
  }
}

fn conflicts_with_sources(
  group: Group,
  found: [Conflict],
  clues: ProofOnly<[Clue]>,
  event_count: ProofOnly<Size>,
) -> List<Conflict> {
  proved require clues.size <= Size.max_items() and group.is_part_of(clues, event_count)
  proved require records_fit(clues, event_count)
  proved require every conflict in found { is_real(conflict, group.clues, group.events.size) }
  claim every conflict in result { is_real(conflict, clues, event_count) }
  claim if are_enough(found, group.clues, group.events.size) { cover(result, group, clues) }
  claim if every conflict in found { is_in_doubt(conflict, group.clues, group.events.size) } {
    every conflict in result { is_in_doubt(conflict, clues, event_count) }
  }

  var listed = List<Conflict>()
  for done, conflict in found {
    invariant listed.size == done
    invariant every at, other in listed {
      is_real(other, clues, event_count) and are_sources(other.clues, found[at].clues, group)
    }

    members = group.sources_of(conflict.clues).sorted()
    proof odds_hold_outside(members, conflict.clues, group, group.clues, clues, event_count)
    proof odds_hold_outside(
      members,
      conflict.clues,
      group,
      orders_in(group.clues),
      orders_in(clues),
      event_count,
    )
    listed.push(Conflict { clues: members, fault: conflict.fault })
  }

  prove every selection: Selection {
    if are_enough(found, group.clues, group.events.size)
        and break_by_remarks(selection.left_out, listed, clues) {
      fit_without(group.clues, group.own_positions(selection.left_out), group.events.size)
    }
  } by {
    spec own = Selection { left_out: group.own_positions(selection.left_out) }
    prove break_by_remarks(own.left_out, found, group.clues)
  }

  prove every at, source in group.sources {
    if some_reading_lacks(group.clues, group.events.size, at) {
      some_reading_lacks(clues, event_count, source)
    }
  } by {
    whole_lacks_it(group, clues, event_count, at)
  }

  listed
}

fn dates_of(group: Group, findings: Findings, patience: Patience) -> List<Date> {
  proved require are_within(group.clues, group.events.size)
  proved require records_fit(group.clues, group.events.size)
  proved require if findings.is_complete {
    are_the_conflicts(findings.conflicts, group.clues, group.events.size)
  }

  claim result.size == group.events.size
    and every place, date in result { date.is_right_in(group, place) }

  steps = patience.dating_steps
  remarks = remarks_in(group.clues)
  proof records_fit_alone(group.clues, remarks, group.events.size)
  on_record =
    ranges_without(group, remarks, steps) else return List.filled(group.events.size, Date.tangled)
  var dates = List.filled_by(group.events.size, event => date_on_record(group, on_record, event))
  prove every place, date in dates { date.is_right_in(group, place) } by {
    one_year_is_exact(on_record, group.clues, remarks, place)
  }

  // The others stay tangled, since any date might take sides in a conflict that wasn't found.
  if not findings.is_complete { return dates }

  // Only a remark can give way, so the search for readings isn't told of a conflict's records.
  rivals = findings.conflicts.map(conflict => conflict.without_records(group.clues))
  proof remarks_are_the_rivals(rivals, findings.conflicts, group.clues, group.events.size)
  disputed = rivals.flat_map(conflict => conflict.clues)
  proof the_rest_fit(Selection { left_out: disputed }, rivals, group.clues, group.events.size)
  agreed = ranges_without(group, disputed, steps) else return dates

  var search = Search(group.events.size, group.clues, rivals)
  var budget = Budget(patience, group.events.size, findings.conflicts, rivals)
  for event in 0..group.events.size {
    invariant dates.size == group.events.size
      and every place, date in dates { date.is_right_in(group, place) }

    if dates[event] is not :tangled { continue }

    var effort = budget.lend(event)
    all_years = any_time(group.clues, event)
    date = {
      versions = search.versions(event, all_years, edit effort)
      proof versions_are_exact(versions, rivals, group.clues, group.events.size, event, all_years)
      firmest = if on_record[event].years == agreed[event].years { on_record } else { agreed }
      date_from(group, versions, search.cite(firmest, event, edit effort), all_years)
    } catch TooTangled(_) {
      :tangled
    }

    dates[event] = date
    budget.take_back(effort)
  }

  dates
}

fn ranges_without(group: Group, left_out: [Size], steps: Size) -> List<Range>? {
  proved require are_within(group.clues, group.events.size)
  proved require agree_without(group.clues, left_out, group.events.size)
  claim if result is some(found) {
    are_ranges_without(found, group.clues, left_out, group.events.size)
      and include_every_life(found, group.clues, left_out)
  }

  var effort = Effort(steps)
  narrow_without(group.events.size, group.clues, left_out, edit effort) catch TooTangled(_) { none }
}

// An event that the records put in one year needs no search. Any other is tangled until it has one.
fn date_on_record(group: Group, on_record: [Range], event: Size) -> Date {
  claim result is :tangled
    or (result is :agreed(version)
      and on_record.get(event)?.years == version.years
      and version.years.is_one_year()
      and if are_traced(on_record, group.clues) { is_supported_in(version, group, event) })

  if not on_record[event].years.is_one_year() { return :tangled }
  :agreed(with_sources(group, Version(on_record, group.clues, event)))
}

fn date_from(group: Group, versions: [Version], agreed: Version, all_years: Span) -> Date {
  claim result is not :tangled
    and every year: Int { result.allows(year) == any_allows(versions, year) }
  claim every version in result.listed() {
    is_copy(version, agreed, group) or any own in versions { is_copy(version, own, group) }
  }

  years = years_in(versions)
  sides = versions.map(version => with_sources(group, version))
  if years == [all_years] {
    if sides.all(side => side.years == all_years) { return :undated(all_years) }
    return :any_year(sides)
  }

  if years == [agreed.years] { return :agreed(with_sources(group, agreed)) }
  :disputed(sides)
}

fn with_sources(group: Group, version: Version) -> Version {
  claim is_copy(result, version, group)

  Version { ..version, support: group.sources_of(version.support) }
}
