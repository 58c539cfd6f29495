// Dates an event without choosing between memories that conflict: its years are those that any
// reading allows.
//
// There can be far too many readings to list. So this tries one, and then looks for earlier or
// later years only in readings that lack a clue which that end of the range rested on.
part versions_proof

import ./chains { hold_end, pin_down }
import ./clue {
  Clue, Life, Selection, agree_without, allow, allow_without, are_true_of, are_within, is_possible,
  is_possible_without, with_silenced,
}
import ./conflicts { Conflict, are_complete, the_rest_fit }
import ./effort { Effort }
import ./loops
import ./ranges { Range, are_traced, include }
import ./reading { Rivalries, answers, settles }
import ./span { End, Span, any_has, merged }

const max_known_readings = 256

// An event's range in one reading, and the positions of the clues that give it.
pub data Version { years: Span, support: List<Size> }

pub fn Version.new(found: [Range], clues: [Clue], event: Size) -> Version {
  claim event < found.size and result.years == found[event].years
  claim if are_traced(found, clues) { pin_down(result.support, clues, event, result.years) }

  Version { years: found[event].years, support: chains.support(found, clues, event) }
}

pub fn years_in(versions: [Version]) -> List<Span> {
  claim every year: Int { any_has(result, year) == any_allows(versions, year) }

  merged(versions.map(version => version.years))
}

pub type Search {
  pub readonly event_count: Size,
  pub readonly clues: [Clue],
  pub readonly rivalries: Rivalries,
  // The ranges that have been worked out, by the clues that were left out.
  known: Map<List<Size>, List<Range>> = Map(),
  // The same for one or two readings, which between them give an event each end that any does.
  bounding: Map<List<Size>, List<Range>> = Map(),
  // The ends at which records or cutoffs get in the way of that, so each event needs its own
  // reading.
  awkward_ends: List<End> = [],
}
  claim are_within(@clues, @event_count)
    and are_complete(@rivalries.conflicts, @clues, @event_count)
  claim every left_out, found in @known {
    are_ranges_without(found, @clues, left_out, @event_count)
  }
  claim every left_out, found in @bounding {
    settles(left_out, @rivalries.conflicts)
      and are_ranges_without(found, @clues, left_out, @event_count)
  }

pub fn Search.new(event_count: Size, clues: [Clue], conflicts: [Conflict]) -> Search {
  proved require are_within(clues, event_count) and are_complete(conflicts, clues, event_count)
  claim result.event_count == event_count
    and result.clues == clues
    and result.rivalries.conflicts == conflicts

  Search { event_count, clues, rivalries: Rivalries(clues.size, conflicts) }
}

pub fn Search.cite(self, found: [Range], event: Size, edit effort: Effort) -> Version {
  claim event < found.size and result.years == found[event].years
  claim if are_traced(found, @clues) { pin_down(result.support, @clues, event, result.years) }

  version = Version(found, @clues, event)
  effort.count(:cite_clue, version.support.size)

  // A support that needs one cutoff has tried them all.
  if version.support.any(at => @clues[at].is_cutoff) { effort.count(:try_cutoff, @event_count) }
  version
}

// Asks whether any of `years` is allowed by a reading that has `kept` and lacks `unwanted`.
data Question { years: Span = Span {}, kept: List<Size> = [], unwanted: List<Size> = [] }

// Returns enough versions to account for every year that any reading allows, earliest first. If any
// reading rules out one of `all_years`, which end at the interview, so does one of these.
pub fn Search.versions(
  edit self,
  event: Size,
  all_years: Span,
  edit effort: Effort,
) -> List<Version> {
  claim identical(self, Search {
    ..old self,
    known: @known,
    bounding: @bounding,
    awkward_ends: @awkward_ends,
  })

  // Each version is just what some reading allows, and its support is enough to give it.
  claim if succeeds {
    are_from_readings(result, @clues, @rivalries.conflicts, @event_count, event)
  }

  // No year that any reading allows is missing.
  claim if succeeds {
    every reading: Selection {
      every year: Int {
        if all_years.has(year)
            and is_allowed_by(reading, @clues, @rivalries.conflicts, @event_count, event, year) {
          any_allows(result, year)
        }
      }
    }
  }

  var versions = List<Version>(), questions: List<Question> = [Question { years: all_years }]
  while questions.pop() is some(question) {
    invariant are_from_readings(versions, @clues, @rivalries.conflicts, @event_count, event)
    invariant accounts_for_all(
      versions, questions, @clues, @rivalries.conflicts, @event_count, event, all_years,
    )

    effort.count(:sort_version, versions.size)
    if is_covered(question.years, versions) { continue }
    left_out = reading.find(@rivalries, question.kept, question.unwanted, edit effort) else continue
    if not @known.has(left_out) {
      if @known.size == max_known_readings { @known.clear() }
      proof the_rest_fit(Selection { left_out }, @rivalries.conflicts, @clues, @event_count)
      @known[left_out] = narrow_without(@event_count, @clues, left_out, edit effort)
    }

    found = @known.get(left_out) else panic("it was just added")
    years = found[event].years
    prove is_range_in(
      years,
      Selection { left_out },
      @clues,
      @rivalries.conflicts,
      @event_count,
      event,
    )
    effort.count(:sort_version, versions.size)
    if not is_covered(years, versions) { add(edit versions, @cite(found, event, edit effort)) }

    questions += question.past(:first, found, @clues, event, @rivalries, edit effort)
    questions += question.past(:last, found, @clues, event, @rivalries, edit effort)
  }

  // A version with every year covers all of the others, but mustn't hide that memories disagree.
  if not @rivalries.conflicts.is_empty() and versions.any(version => version.years == all_years) {
    @add_bounded(edit versions, event, all_years, edit effort)
  }

  versions.sort_with((a, b) => b.years.starts_after(a.years))
  versions
}

// Adds a version that starts after `all_years`, and one that ends before, if any reading has them.
fn Search.add_bounded(
  edit self,
  edit versions: List<Version>,
  event: Size,
  all_years: Span,
  edit effort: Effort,
) {
  proved require are_from_readings(versions, @clues, @rivalries.conflicts, @event_count, event)
  claim identical(self, Search { ..old self, bounding: @bounding, awkward_ends: @awkward_ends })
  claim are_from_readings(versions, @clues, @rivalries.conflicts, @event_count, event)
  claim every version in old versions { versions.has(version) }

  if @bounding.is_empty() and @awkward_ends.is_empty() {
    for end in End.all {
      if all_years.at(end) is none { @find_bounding(end) } else { @awkward_ends.push(end) }
    }
  }

  for left_out, found in @bounding {
    years = found[event].years
    if versions.any(version => version.years == years) { continue }
    spec side = Selection { left_out }
    prove is_range_in(years, side, @clues, @rivalries.conflicts, @event_count, event)
    versions.push(@cite(found, event, edit effort))
  }

  for end in @awkward_ends {
    if versions.any(known => known.years.at(end) != all_years.at(end)) { continue }
    left_out = @reading_with_end(event, end, all_years, edit effort) else continue
    spec side = Selection { left_out }
    proof the_rest_fit(side, @rivalries.conflicts, @clues, @event_count)
    found = narrow_without(@event_count, @clues, left_out, edit effort)
    version = @cite(found, event, edit effort)
    prove is_range_in(version.years, side, @clues, @rivalries.conflicts, @event_count, event)
    versions.push(version)
  }
}

fn Search.find_bounding(edit self, end: End) {
  // There's nothing to search for, and giving up here would cost events the years that they have.
  var effort = Effort(Size.max_items())
  links = chains.tree(@event_count, @clues, end).values()
  match reading.find(@rivalries, links, [], edit effort) {
    some(left_out) =>
      @bounding[left_out] = narrow_without(@event_count, @clues, left_out, edit effort)
    none => @awkward_ends.push(end)
  }
}

// Finds a reading with a chain that sets this end of an event's range, and returns what it lacks.
fn Search.reading_with_end(
  self,
  event: Size,
  end: End,
  all_years: Span,
  edit effort: Effort,
) -> List<Size>? {
  claim if succeeds and result is some(left_out) { settles(left_out, @rivalries.conflicts) }

  // Here a question asks for a chain that has `kept`, and lacks `unwanted`.
  var questions: List<Question> = [Question {}]
  while questions.pop() is some(question) {
    effort.spend(:seek_chain, @clues.size + @rivalries.conflicts.size)
    effort.count(:index_clue, @clues.size)
    rest = with_silenced(@clues, question.unwanted)
    chain = if end is :last and all_years.last is some(year) {
      loops.chain_before(@event_count, rest, event, year, edit effort)
    } else {
      chains.shortest(@event_count, rest, event, end)
    }

    links = Set.of(chain else continue)
    obstacle = @rivalries.conflicts.first_where(conflict => {
      absent = conflict.clues.find_where(at => not links.has(at))
      effort.count(:follow_link, absent else conflict.clues.size)
      absent is none
    }) else return reading.find(@rivalries, links.keys(), [], edit effort)

    var kept = copy question.kept
    for clue in obstacle.clues {
      effort.count(:copy_clue, kept.size + question.unwanted.size)
      if kept.has(clue) { continue }
      questions.push(Question { kept, unwanted: question.unwanted + [clue] })
      kept.push(clue)
    }
  }

  none
}

// Adds a version, in place of any that it covers.
fn add(edit versions: List<Version>, take added: Version) {
  claim every version in versions { version == old added or (old versions).has(version) }
  claim every year: Int {
    any_allows(versions, year) == (any_allows(old versions, year) or (old added).years.has(year))
  }

  versions.retain(version => not added.years.covers(version.years))
  versions.push(added)
}

// Returns the questions that are left about the years past one end of the range that was found.
fn Question.past(
  self,
  end: End,
  found: [Range],
  clues: [Clue],
  event: Size,
  rivalries: Rivalries,
  edit effort: Effort,
) -> List<Question> {
  proved require are_traced(found, clues) and event < found.size
  claim every reading: Selection {
    every year: Int {
      if is_allowed_by(reading, clues, rivalries.conflicts, found.size, event, year)
          and @asks(reading, year)
          and not found[event].years.admits(end, year) {
        any_asks(result, reading, year)
      }
    }
  }

  further = @years.beyond(found[event].years, end) else return []
  links = chains.chain(found, clues, event, end)
  effort.count(:follow_link, links.size)

  // Each question keeps the clues that those before it lack, so that none overlap.
  var questions = List<Question>(), kept = copy @kept
  for done, clue in links {
    invariant every reading: Selection {
      if settles(reading.left_out, rivalries.conflicts) and answers(reading, @kept, @unwanted) {
        (answers(reading, kept, @unwanted) and answers(reading, links[..done], []))
          or any question in questions {
            question.years == further and answers(reading, question.kept, question.unwanted)
          }
      }
    }

    if not rivalries.is_disputed(clue) or kept.has(clue) { continue }
    effort.count(:copy_clue, kept.size + @unwanted.size)
    questions.push(Question { years: further, kept, unwanted: @unwanted + [clue] })
    kept.push(clue)
  }

  // A reading that has the whole chain can't get past this end.
  prove every reading: Selection {
    every life: Life {
      if answers(reading, links, []) and allow_without(clues, reading.left_out, life) {
        are_true_of(links, clues, life)
      }
    }
  }

  questions
}

fn is_covered(years: Span, versions: [Version]) -> Bool {
  claim every year: Int {
    if result and years.has(year) { any_allows(versions, year) }
  }

  years_in(versions).any(span => span.covers(years))
}

pub fn narrow_without(
  event_count: Size,
  clues: [Clue],
  left_out: [Size],
  edit effort: Effort,
) -> List<Range> {
  proved require are_within(clues, event_count) and agree_without(clues, left_out, event_count)
  claim if succeeds { are_ranges_without(result, clues, left_out, event_count) }
  claim if succeeds { include_every_life(result, clues, left_out) }

  ranges.narrow(event_count, with_silenced(clues, left_out), edit effort)
}
