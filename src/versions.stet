// Dates an event without choosing between memories that conflict: its years are those that any
// reading allows.
//
// There can be far too many readings to list. So this tries one, and then looks for earlier or
// later years only in readings that lack a clue which that end of the range rested on.
import ./chains
import ./clue { Clue }
import ./conflicts { Conflict }
import ./effort { Effort }
import ./ranges { Range }
import ./reading { Rivalries }
import ./span { End, Span, merged }

const steps_to_narrow_clue = 20
const max_known_readings = 256

// An event's range in one reading, and the positions of the clues that give it.
pub data Version { years: Span, support: List<Size> }

pub fn Version.new(found: [Range], clues: [Clue], event: Size) -> Version {
  Version { years: found[event].years, support: chains.support(found, clues, event) }
}

pub fn years_in(versions: [Version]) -> List<Span> {
  merged(versions.map(version => version.years))
}

pub type Search {
  event_count: Size,
  clues: [Clue],
  rivalries: Rivalries,
  // The ranges that have been worked out, by the clues that were left out.
  known: Map<List<Size>, List<Range>> = Map(),
}

// `conflicts` has to have all of the clues' conflicts.
pub fn Search.new(event_count: Size, clues: [Clue], conflicts: [Conflict]) -> Search {
  Search { event_count, clues, rivalries: Rivalries(clues.size, conflicts) }
}

// Asks whether any of `years` is allowed by a reading that has `kept` and lacks `unwanted`.
data Question { years: Span = Span {}, kept: List<Size> = [], unwanted: List<Size> = [] }

// Returns enough versions to account for every year that any reading allows, earliest first.
pub fn Search.versions(edit self, event: Size, edit effort: Effort) -> List<Version> {
  var versions = List<Version>(), questions: List<Question> = [Question {}]
  while questions.pop() is some(question) {
    if is_covered(question.years, versions) { continue }
    left_out = reading.find(@rivalries, question.kept, question.unwanted, edit effort) else continue
    if not @known.has(left_out) {
      effort.spend(steps_to_narrow_clue * @clues.size)
      if @known.size == max_known_readings { @known.clear() }
      @known[left_out] = ranges.narrow(@event_count, without(@clues, left_out))
    }

    found = @known.get(left_out) else panic("it was just added")
    years = found[event].years
    if not is_covered(years, versions) {
      versions.retain(version => not years.covers(version.years))
      versions.push(Version(found, @clues, event))
    }

    for end in End.all {
      further = question.years.beyond(years, end) else continue

      // Each question keeps the clues that those before it lack, so that none overlap.
      var kept = copy question.kept
      for clue in chains.chain(found, @clues, event, end) {
        if not @rivalries.is_disputed(clue) or kept.has(clue) { continue }
        questions.push(Question { years: further, kept, unwanted: question.unwanted + [clue] })
        kept.push(clue)
      }
    }
  }

  versions.sort_with((a, b) => b.years.starts_after(a.years))
  versions
}

fn is_covered(years: Span, versions: [Version]) -> Bool {
  years_in(versions).any(span => span.covers(years))
}

// Makes some clues say nothing, which leaves the others in their positions.
pub fn without(clues: [Clue], left_out: [Size]) -> List<Clue> {
  var rest = copy clues
  for at in left_out { rest[at].gap = Span {} }
  rest
}
