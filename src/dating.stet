// Dates every event, and finds every conflict. Groups of events that no clue ties together are
// worked out separately, so that a tangle in one costs the others nothing.
import ./clue { Clue, Selection, are_within }
import ./conflicts { Conflict, are_complete, the_rest_fit }
import ./effort { Effort, TooTangled }
import ./groups { Group }
import ./span { Span }
import ./versions { Search, Version, narrow_without, years_in }

// How long each group's two searches may go on. These come to a second or two.
pub data Patience { conflict_steps: Size = 20_000_000, dating_steps: Size = 1_000_000_000 }

pub type Date =
  | agreed(Version)     // No conflict makes any difference to its years.
  | disputed(Versions)  // Its years rest on memories that conflict.
  | undated             // No year is ruled out.
  | tangled             // There were too many conflicts to work through.

pub type Versions = List<Version> where it.size > 0

pub fn Date.versions(self) -> List<Version> {
  match self {
    :agreed(version) => [version]
    :disputed(versions) => versions
    :undated | :tangled => []
  }
}

// Returns the years, earliest first, or nothing if the event has no date.
pub fn Date.years(self) -> List<Span> { years_in(@versions()) }

pub data Dating {
  dates: List<Date>,
  conflicts: List<Conflict> = [],
  has_every_conflict: Bool = true,
}

pub fn date_events(event_names: [Text], clues: [Clue], patience: Patience = Patience {}) -> Dating {
  claim result.dates.size == event_names.size

  var dating = Dating { dates: List.filled(event_names.size, Date.tangled) }
  for group in groups.split(event_names, clues) { dating.add_group(group, patience) }
  dating
}

fn Dating.add_group(edit self, group: Group, patience: Patience) {
  proved require are_within(group.clues, group.events.size)
  claim @dates.size == old @dates.size

  findings = conflicts.find(group.events.size, group.clues, Effort(patience.conflict_steps))
  for conflict in findings.conflicts {
    @conflicts.push(Conflict { ..conflict, clues: group.sources_of(conflict.clues).sorted() })
  }

  // The events stay tangled, since any date might take sides in a conflict that wasn't found.
  if not findings.is_complete {
    @has_every_conflict = false
    return
  }

  for place, date in dates_of(group, findings.conflicts, patience.dating_steps) {
    @dates[group.events[place]] = date
  }
}

fn dates_of(group: Group, found: [Conflict], steps: Size) -> List<Date> {
  proved require are_within(group.clues, group.events.size)
  proved require are_complete(found, group.clues, group.events.size)

  disputed = found.flat_map(conflict => conflict.clues)
  proof the_rest_fit(Selection { left_out: disputed }, found, group.clues, group.events.size)
  agreed = narrow_without(group.events.size, group.clues, disputed)
  var search = Search(group.events.size, group.clues, found)
  var steps_left: Int = steps
  var dates = List<Date>()
  for event in 0..group.events.size {
    // A hard event can have more than an equal share, but none gets less.
    share = max(steps_left / 4, steps / group.events.size)
    var effort = Effort(share)
    date = date_from(
      group,
      search.versions(event, edit effort),
      Version(agreed, group.clues, event),
    ) catch TooTangled(_) {
      :tangled
    }

    dates.push(date)
    steps_left -= share - effort.steps_left
  }

  dates
}

fn date_from(group: Group, versions: [Version], agreed: Version) -> Date {
  years = years_in(versions)
  if years == [Span {}] { return :undated }
  if years == [agreed.years] { return :agreed(with_sources(group, agreed)) }
  :disputed(versions.map(version => with_sources(group, version)))
}

fn with_sources(group: Group, version: Version) -> Version {
  Version { ..version, support: group.sources_of(version.support) }
}
