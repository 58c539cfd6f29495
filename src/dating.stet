// Dates every event, and finds every conflict. Groups of events that no clue ties together are
// worked out separately, so that a tangle in one costs the others nothing.
import graph { UnionFind }
import ./clue { Clue }
import ./conflicts { Conflict }
import ./effort { Effort, TooTangled }
import ./ranges
import ./span { Span }
import ./versions { Search, Version, without, years_in }

// How long each group's two searches may go on. These come to a second or two.
pub data Patience { conflict_steps: Size = 20_000_000, dating_steps: Size = 1_000_000_000 }

pub type Date =
  | agreed(Version)     // No conflict makes any difference to its years.
  | disputed(Versions)  // Its years rest on memories that conflict.
  | undated             // No year is ruled out.
  | tangled             // There were too many conflicts to work through.

pub type Versions = List<Version> where it.size > 0

pub fn Date.versions(self) -> List<Version> {
  match self {
    :agreed(version) => [version]
    :disputed(versions) => versions
    :undated | :tangled => []
  }
}

// Returns the years, earliest first, or nothing if the event has no date.
pub fn Date.years(self) -> List<Span> { years_in(@versions()) }

pub data Dating {
  dates: List<Date>,
  conflicts: List<Conflict> = [],
  has_every_conflict: Bool = true,
}

pub fn date_events(event_count: Size, clues: [Clue], patience: Patience = Patience {}) -> Dating {
  var dating = Dating { dates: List.filled(event_count, Date.tangled) }
  for group in groups(event_count, clues) { dating.add_group(group, patience) }
  dating
}

// `clues` refer to events by their places in `events`, and `sources` has their original positions.
data Group { events: List<Size> = [], clues: List<Clue> = [], sources: List<Size> = [] }

fn groups(event_count: Size, clues: [Clue]) -> List<Group> {
  var ties = UnionFind.new()
  for clue in clues {
    if clue.anchor is some(anchor) { _ = ties.union(clue.event, anchor) }
  }

  var by_root = Map<Size, Group>(), places = List<Size>()
  for event in 0..event_count {
    edit group = by_root.get_or_insert(ties.find(event), Group {})
    places.push(group.events.size)
    group.events.push(event)
  }

  for at, clue in clues {
    edit group = by_root.get_or_insert(ties.find(clue.event), Group {})
    anchor = clue.anchor.map(event => places[event])
    group.clues.push(Clue { event: places[clue.event], anchor, gap: clue.gap })
    group.sources.push(at)
  }

  by_root.values()
}

fn Group.sources_of(self, clues: [Size]) -> List<Size> { clues.map(at => @sources[at]) }

fn Dating.add_group(edit self, group: Group, patience: Patience) {
  findings = conflicts.find(group.events.size, group.clues, Effort(patience.conflict_steps))
  for conflict in findings.conflicts {
    @conflicts.push(Conflict { ..conflict, clues: group.sources_of(conflict.clues) })
  }

  // The events stay tangled, since any date might take sides in a conflict that wasn't found.
  if not findings.is_complete {
    @has_every_conflict = false
    return
  }

  for place, date in group.dates(findings.conflicts, patience.dating_steps) {
    @dates[group.events[place]] = date
  }
}

fn Group.dates(self, found: [Conflict], steps: Size) -> List<Date> {
  undisputed = without(@clues, found.flat_map(conflict => conflict.clues))
  agreed = ranges.narrow(@events.size, undisputed)
  var search = Search(@events.size, @clues, found), steps_left: Int = steps, dates = List<Date>()
  for event in 0..@events.size {
    // A hard event can have more than an equal share, but none gets less.
    share = max(steps_left / 4, steps / @events.size)
    var effort = Effort(share)
    date = @date_from(
      search.versions(event, edit effort),
      Version(agreed, @clues, event),
    ) catch TooTangled(_) {
      :tangled
    }

    dates.push(date)
    steps_left -= share - effort.steps_left
  }

  dates
}

fn Group.date_from(self, versions: [Version], agreed: Version) -> Date {
  years = years_in(versions)
  if years == [Span {}] { return :undated }
  if years == [agreed.years] { return :agreed(@with_sources(agreed)) }
  :disputed(versions.map(version => @with_sources(version)))
}

fn Group.with_sources(self, version: Version) -> Version {
  Version { ..version, support: @sources_of(version.support) }
}
