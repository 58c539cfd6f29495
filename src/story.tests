import random
import ./model
import ./samples {
  dated, documented, earlier, held_in, named, recorded, remembered, small_interview, thicket,
  with_records, year_near,
}
import ./span { Span }
import ./tellings { sample }

fn titles_as_lived(text: Str) -> Text {
  story = Story(interview.parse(text))
  story.events_as_lived.map(event => story.interview.event_titles[event]).join(", ")
}

test "the sample's events are put in the order that they were lived" {
  expect titles_as_lived(sample)
    == "Ida is born, Leaving school, Meeting Tom, The flood, "
      + "The wedding, The move to Alder, The barn fire, Ruth is born, The cannery job, Father dies, "
      + "The strike, Going back, The lost fiddle"
}

test "lived order gathers an event's tellings, and ends with the undated passages" {
  story = Story(interview.parse(sample))
  expect story.stops(:lived).map(stop => stop.passage + 1)
    == [6, 7, 12, 3, 4, 17, 5, 13, 10, 9, 11, 11, 3, 15, 2, 16, 17, 8, 1, 14]
  expect story.stops(:lived).count(stop => not story.is_dated(stop)) == 3
  expect story.tellings(2) == [2, 3, 16] and story.era == Era { first: 1929, last: 1978 }
}

test "events in one year follow what's said about their order" {
  expect titles_as_lived(
    "@event a\n@event b\nHm.\n@clue a in 1950\n@clue b in 1950\n@clue b before a"
  ) == "b, a"
}

test "ages put events in order, though no year is known" {
  expect titles_as_lived("""
    @event wedding
    @event school
    @event birth
    I married at twenty-two, and I'd left school at fourteen.
    @clue wedding at age 22
    @clue school at age 14
    """)
    == "birth, school, wedding"
}

test "a dated event never follows one that it's rightly said to be before" (seed: u64) {
  var rng = random.new(seed), life = List.filled_by(6, event => Size(event))
  var text = life.map(event => "@event e{event}\n").join("") + "Hm.\n", pairs = List<(Size, Size)>()
  rng.shuffle(edit life)
  for turn, event in life {
    year = 1950 + turn / 2
    hints = [
      "in {year}",
      "in 1950s",
      "before {year + 1 + rng.below(9)}",
      "after {year - 1 - rng.below(9)}",
    ]
    text.add("@clue e{event} {hints[rng.below(4)]}\n")
    for earlier in life[..turn] {
      if rng.below(3) > 0 { continue }
      text.add("@clue e{earlier} before e{event}\n")
      pairs.push((earlier, event))
    }
  }

  lived = Story(interview.parse(text)).events_as_lived
  for (a, b) in pairs {
    expect lived.filter(event => event == a or event == b) == [a, b]
  }
}

// Has a passage for each remark, and then one with no event.
fn interview_of(event_count: Size, clues: [Clue]) -> Interview {
  remarks = clues.filter(clue => not clue.is_record)
  var text = named(event_count).map(name => "@event {name}\n").join("")
  for clue in remarks { text.add("\nHm.\n@clue e{clue.event} in 1950\n") }
  var parsed = interview.parse("{text}\nThat's all.")
  for at, clue in remarks { parsed.remarks[at].clue = clue }
  parsed.documents = clues
    .filter(clue => clue.is_record)
    .map(clue => interview.Document { clue, wording: "", source: "", line_number: 1 })
  parsed
}

// Returns twice the middle of each event's years, or none if it has no date.
fn middles_in(story: Story) -> List<Int?> {
  story.dates.map(date => {
    if date is :any_year(_) { return none }
    era = try story.era
    spans = date.versions().map(version => version.years)
    (firsts, lasts) = (spans.filter_map(span => span.first), spans.filter_map(span => span.last))
    first = if firsts.size < spans.size { era.first } else { try firsts.min() }
    first + if lasts.size < spans.size { era.last } else { try lasts.max() }
  })
}

fn check_lived_order(event_count: Size, clues: [Clue]) {
  story = Story(interview_of(event_count, clues))
  (lived, middles) = (story.events_as_lived, middles_in(story))
  expect lived.sorted() == List.filled_by(event_count, event => Size(event))
  expect lived.map(event => middles[event] else Int.max_value()).is_sorted()

  // No event follows one that an undisputed clue puts it before, unless just one has a date.
  for at, clue in clues {
    (a, b) = model.sequence_in(clue) else continue
    if story.dispute_with(at) is none and (middles[a] is none) == (middles[b] is none) {
      expect lived.filter(event => event == a or event == b) == [a, b]
    }
  }

  // Nor does it follow one that those clues put in a later year, however indirectly.
  undisputed =
    story.remarks_where(_ => true).filter(at => story.dispute_with(at) is none).map(at => clues[at])
  for place, b in lived {
    for a in lived[..place] {
      if (middles[a] is none) != (middles[b] is none) { continue }
      expect model.years_by(event_count, undisputed + [earlier(a, b)]) is not none
    }
  }

  stops = lived.flat_map(event => story.stops(:told).filter(stop => stop.event == event))
  expect story.stops(:lived) == stops + [Stop { passage: clues.size, event: none }]
}

test "lived order follows the years and undisputed clues, among conflicts and gaps" (seed: u64) {
  drawn = small_interview(seed)
  check_lived_order(drawn.event_count, drawn.clues)
  check_lived_order(12, remembered(seed, 12, 22, 3))
  check_lived_order(12, remembered(seed, 12, 22, 3).filter(clue => clue.anchor is not none))
}

test "lived order doesn't depend on the order of telling, even if the search gives up" (seed: u64) {
  drawn = small_interview(seed)
  clues = if each(false, true) {
    documented(seed, drawn.event_count, drawn.clues)
  } else {
    drawn.clues
  }

  var retold = copy clues, rng = random.new(seed)
  rng.shuffle(edit retold)
  patience = Patience { conflict_steps: each(0, 30, 1_000_000) }
  expect lived_with(drawn.event_count, retold, patience)
    == lived_with(drawn.event_count, clues, patience)
}

test "of two events that are each said to be first, the one that's told first doesn't win" {
  hurried = Patience { conflict_steps: 0 }
  records = [dated(0, 1950), dated(1, 1950)].first_items(each(0, 2)).map(recorded)
  expect lived_with(2, records + [earlier(0, 1), earlier(1, 0)], hurried)
    == lived_with(2, records + [earlier(1, 0), earlier(0, 1)], hurried)
}

fn lived_with(event_count: Size, clues: [Clue], patience: Patience) -> List<Size> {
  found = dating.date_events(named(event_count), clues, patience)
  order_events(clues, found, era_of(found.dates))
}

// Returns each remark of `among` without which the others fit together.
fn model_leads(event_count: Size, clues: [Clue], among: [Size]) -> List<Size> {
  among.filter(
    lead => model.fit_together(event_count, among.filter(at => at != lead).map(at => clues[at]))
  )
}

test "a dispute's leads are the remarks without which its others agree" (seed: u64) {
  for clues in [small_interview(seed).clues, remembered(seed, 12, 22, 3)] {
    story = Story(interview_of(12, clues))
    expect story.disputes.map(dispute => story.leads(dispute))
      == story.disputes.map(dispute => model_leads(12, clues, dispute.remarks))
  }
}

test "if the search gave up, all of the group's other clues agree without a lead" (seed: u64) {
  // The first six events are one group, with a slip or two. The last has a conflict of its own.
  var clues = thicket(6), rng = random.new(seed)
  for _ in 0..=rng.below(2) { clues.push(dated(rng.below(6), 1910 + rng.below(3))) }
  clues += [dated(6, 1950), dated(6, 1950), dated(6, 1960)]
  rng.shuffle(edit clues)
  story = Story(interview_of(7, clues), Patience { conflict_steps: 20 + rng.below(100) })

  // A slip about the first event only contradicts its own date, so that search may finish.
  has_tangle = clues.any(clue => clue.anchor is none and 0 < clue.event < 6)
  expect not (has_tangle and story.has_every_conflict) and story.dates[6] is :disputed(_)
  for dispute in story.disputes {
    is_last = clues[dispute.remarks[0]].event == 6
    group = story.remarks_where(remark => (remark.clue.event == 6) == is_last)
    expect story.leads(dispute) == model_leads(7, clues, group)
  }
}

test "a tangle elsewhere doesn't cost two separate conflicts their leads" {
  quarrels = [0, 1].flat_map(at => [1950, 1950, 1960].map(year => dated(Size(9 + at), year)))
  tie = Clue { event: 9, anchor: 10, gap: Span.between(-50, 50) }
  clues = quarrels + [tie] + thicket(9) + [dated(8, 1800)]
  story = Story(interview_of(11, clues), Patience { conflict_steps: 500 })
  expect not story.has_every_conflict
  expect story.disputes.map(dispute => story.leads(dispute)) == [[2], [5], [7, clues.size - 1]]
}

fn leads_with(clues: [Clue], patience: Patience) -> List<Text> {
  story = Story(interview_of(12, clues), patience)
  story.disputes.flat_map(dispute => story.leads(dispute)).map(at => "{clues[at]}").sorted()
}

test "the leads don't depend on the order of telling, even if the search gives up" (seed: u64) {
  clues = remembered(seed, 12, 36, 1 + Size(seed % 2))
  var retold = copy clues, rng = random.new(seed)
  rng.shuffle(edit retold)
  for conflict_steps in [100, 1000, 10_000] {
    patience = Patience { conflict_steps, dating_steps: 0 }
    expect leads_with(retold, patience) == leads_with(clues, patience)
  }
}

fn clues_of(source: Interview) -> List<Clue> {
  source.remarks.map(remark => remark.clue) + records_of(source)
}

fn records_of(source: Interview) -> List<Clue> {
  cited = source.documents.map(document => document.clue)
  if source.held is some(held) { cited + held_in(held.year, 12) } else { cited }
}

// Returns all that a story has worked out, with the clues themselves in place of their positions.
fn findings_in(story: Story) -> List<Text> {
  clues = clues_of(story.interview)
  var found: List<Text> = ["{story.has_every_conflict} {story.events_as_lived}"]
  for date in story.dates {
    sides = date.versions().map(side => "{side.years} {side.support.map(at => clues[at])}")
    found.push("{date is :tangled} {date is :agreed(_)} {sides}")
  }

  for dispute in story.disputes {
    for listed in [dispute.remarks + dispute.records, story.leads(dispute)] {
      found.push("{listed.map(at => clues[at])}")
    }
  }

  found
}

// Interviews of twelve events, with some remarks set aside, and perhaps records and a year.
fn edited_interviews(seed: u64) -> List<Interview> {
  var rng = random.new(seed), found = List<Interview>()
  for clues in [
    small_interview(seed).clues,
    remembered(seed, 12, 30, 6),
    remembered(seed, 5, 16, 6),
  ] {
    var source = interview_of(12, with_records(seed, 12, clues))
    for edit remark in source.remarks {
      if rng.below(3) == 0 { remark.aside = "Misheard" }
    }

    found += [source, Interview { ..source, documents: [] }]
    source.held = interview.Held { year: year_near(seed, clues), line_number: 1 }
    if model.fit_together(12, records_of(source)) { found.push(source) }
  }

  found
}

fn model_counts(remark: Remark, source: Interview) -> Bool {
  remark.aside is none and model.fit_together(12, records_of(source) + [remark.clue])
}

test "a settled remark counts as little as a deleted one, even if a search gives up" (seed: u64) {
  for settled in edited_interviews(seed) {
    deleted = Interview {
      ..settled,
      remarks: settled.remarks.filter(remark => model_counts(remark, settled)),
    }

    for steps in [0, 30, 300, 3000, 1_000_000] {
      for patience in [
        Patience { conflict_steps: steps },
        Patience { dating_steps: 10 * steps },
        Patience { dating_work: 30 * steps },
      ] {
        expect findings_in(Story(settled, patience)) == findings_in(Story(deleted, patience))
      }
    }
  }
}

test "just the remarks that don't count are listed, and leads agree with every record" (seed: u64) {
  for source in edited_interviews(seed) {
    (story, clues) = (Story(source), clues_of(source))
    expect story.settled() == story.remarks_where(remark => not model_counts(remark, source))

    records = List.filled_by(records_of(source).size, at => Size(source.remarks.size + at))
    for dispute in story.disputes {
      expect story.leads(dispute)
        == model_leads(12, clues, dispute.remarks + records).filter(at => not records.has(at))
    }
  }
}

test "a record puts events in order, though it's listed in a conflict or is in a tangle" {
  source = interview.parse("""
    @event sale
    @event move
    @event war
    @record sale after move "Deed"
    Hm.
    @clue sale before war
    @clue war before move
    """)
  lived = Story(source, Patience { conflict_steps: each(0, 1000) }).events_as_lived
  expect lived.filter(event => event < 2) == [1, 0]
}
