// Reads a tagged transcript. README.md describes the format.
part interview_proof

import ./clue { Clue }
import ./conflicts
import ./hidden
import ./paragraphs { Paragraph, are_made_of, blocks_in, speech_of, spoken }
import ./phrase
import ./quotes
import ./tags { Tag, first_word }

// `events` are the ones that it tells of, without repeats.
pub data Passage { words: Text, events: List<Size> = [] }

// A clue, with where it came from. `wording` is the tag's, and `quote` is a part of the passage.
// If it's set aside, `aside` has the reason.
pub data Remark { clue: Clue, passage: Size, wording: Text, quote: Text?, aside: Text? = none }
  where not clue.is_record

// A @record tag, which cites a source and belongs to no passage.
pub data Document { clue: Clue, wording: Text, source: Text, line_number: Size }
  where clue.is_record

// When the interview was held.
pub data Held { year: Int, line_number: Size }

pub data Interview {
  title: Text? = none,
  held: Held? = none,
  event_names: List<Text> = [],
  event_titles: List<Text> = [],
  passages: List<Passage> = [],
  remarks: List<Remark> = [],
  documents: List<Document> = [],
}

// What's known for certain: a document, or that an event had happened by the interview's year.
pub type Record = document(read Document) | cutoff(event: Size, held: Held)

// Where a clue comes from.
pub type Origin = remark(read Remark) | record(Record)

// Returns the documents' clues, and then a cutoff for each event if the interview's year is given.
pub fn Interview.records(self) -> List<Clue> {
  documented = @documents.map(document => document.clue)
  held = @held else return documented
  documented + List.filled_by(@event_names.size, event => Clue.cutoff(event, held.year))
}

// `at` is a position in `records`.
fn Interview.record_at(self, at: Size) -> Record {
  if @documents.get(at) is some(document) { return :document(document) }
  :cutoff(at - @documents.size, @held else panic("only the interview's year gives cutoffs"))
}

// Clues are known by their positions, which count the remarks and then the records.
pub fn Interview.origin_of(self, clue: Size) -> Origin {
  claim (result is :remark(_)) == (clue < @remarks.size)

  if @remarks.get(clue) is some(remark) { return :remark(remark) }
  :record(@record_at(clue - @remarks.size))
}

pub fn Interview.clue_at(self, at: Size) -> Clue {
  match @origin_of(at) {
    :remark(remark) => remark.clue
    :record(:document(document)) => document.clue
    :record(:cutoff(event, held)) => Clue.cutoff(event, held.year)
  }
}

// Returns a number that two clues share just if they come from one tag, as the cutoffs do.
pub fn Interview.tag_of(self, at: Size) -> Size { min(at, @remarks.size + @documents.size) }

pub data Mistake { line_number: Size, message: Text }
pub data BadTags { mistakes: List<Mistake> }

// Fails with every mistake that it finds, since a skipped clue would give wrong dates.
pub fn parse(text: Str) -> Interview {
  // The passages are the speech of the paragraphs, and each has the clues of its own paragraph.
  claim if succeeds { is_read_from(result, paragraphs_in(text)) }

  // A remark's passage tells of its event, so the reader can go to it there.
  claim if succeeds { has_remarks_in_place(result) }

  found = paragraphs_in(text)
  var parser = Parser {}, mistakes = hidden_in(text)

  // Events are read first, so that a clue can name one that's declared further down.
  for paragraph in found {
    for tag in paragraph.tags {
      if tag.keyword == :event {
        parser.declare(tag) catch e { mistakes.push(e) }
      }
    }
  }

  for at, paragraph in found {
    invariant if mistakes.is_empty() { is_read_from(parser.interview, found[..at]) }

    parser.add_paragraph(paragraph, edit mistakes)
  }

  mistakes += clash_in(parser.interview)
  if not mistakes.is_empty() {
    // A tag with text hidden in it may not make sense either, but only the cause is reported.
    mistakes.sort_by(mistake => mistake.line_number)
    mistakes.dedup_by(mistake => mistake.line_number)
    fail BadTags { mistakes }
  }

  parser.interview
}

fn lines_in(text: Str) -> List<Str> { text.trim_prefix("\u{feff}").lines() }

fn hidden_in(text: Str) -> List<Mistake> {
  var mistakes = List<Mistake>()
  for at, line in lines_in(text) {
    message = hidden.problem_in(line) else continue
    mistakes.push(Mistake { line_number: at + 1, message })
  }

  mistakes
}

// Returns a mistake for each of one set of records that clash, if any do.
fn clash_in(read: Interview) -> List<Mistake> {
  _ = conflicts.overruled(read.event_names.size, read.records()) catch clash {
    return clash.records.map(at => clashing(read, read.record_at(at)))
  }

  []
}

fn clashing(read: Interview, record: Record) -> Mistake {
  match record {
    :document(document) => Mistake {
      line_number: document.line_number,
      message: "this is one of a set of records that can't all be right",
    }
    :cutoff(event, held) => Mistake {
      line_number: held.line_number,
      message: "the records put {read.event_names[event]} after the interview",
    }
  }
}

fn paragraphs_in(text: Str) -> List<Paragraph> {
  spec lines = text.trim_prefix("\u{feff}").lines()
  claim speech_of(result) == spoken(lines) and are_made_of(result, blocks_in(lines))

  paragraphs.split(lines_in(text).map(line => copy line))
}

type Parser {
  interview: Interview = Interview {},
  events_by_name: Map<Text, Size> = Map(),
  has_year_tag: Bool = false,
}

fn mistake_in(tag: Tag, message: Str) -> Mistake {
  Mistake { line_number: tag.line_number, message }
}

fn Parser.declare(edit self, tag: Tag) {
  (name, title) = first_word(tag.rest)
  if name.bytes.all(byte => byte.is_digit()) or name.has('"') or name.has(',') {
    fail mistake_in(tag, "an event needs a name that isn't a number, and has no comma or quote")
  }

  if @events_by_name.has(name) {
    fail mistake_in(tag, "there's already an event named {name}")
  }

  @events_by_name[name] = @interview.event_titles.size
  @interview.event_names.push(name)
  @interview.event_titles.push(if title.is_empty() { name } else { title })
}

fn Parser.add_paragraph(edit self, paragraph: Paragraph, edit mistakes: List<Mistake>) {
  proved require has_remarks_in_place(@interview)
  spec before = old @interview
  claim has_remarks_in_place(@interview) and mistakes.size >= old mistakes.size
  claim words_of(@interview)
    == words_of(before)
      + if paragraph.speech.size == 0 { [] } else { [paragraph.speech.join("\n")] }
  claim every at in 0..before.passages.size {
    wordings_at(@interview.remarks, at) == wordings_at(before.remarks, at)
  }

  claim if mistakes.size == old mistakes.size {
    wordings_at(@interview.remarks, before.passages.size) == wordings_in(paragraph.tags)
  }

  passage = @add_passage(paragraph)
  spec words = words_of(@interview)
  for done, tag in paragraph.tags {
    invariant has_remarks_in_place(@interview) and mistakes.size >= old mistakes.size
    invariant words_of(@interview) == words
    invariant every at in 0..before.passages.size {
      wordings_at(@interview.remarks, at) == wordings_at(before.remarks, at)
    }

    invariant if mistakes.size == old mistakes.size {
      wordings_at(@interview.remarks, before.passages.size) == wordings_in(paragraph.tags[..done])
    }

    @apply(tag, paragraph, passage) catch e { mistakes.push(e) }
  }
}

// Returns the new passage's position, or none if the paragraph has only tags.
fn Parser.add_passage(edit self, paragraph: Paragraph) -> Size? {
  if paragraph.speech.is_empty() { return none }
  @interview.passages.push(Passage { words: paragraph.speech.join("\n") })
  @interview.passages.size - 1
}

fn Parser.apply(edit self, tag: Tag, paragraph: Paragraph, passage: Size?) {
  claim words_of(@interview) == words_of(old @interview)
  claim if has_remarks_in_place(old @interview) { has_remarks_in_place(@interview) }
  claim if succeeds and tag.keyword == :clue {
    @interview.remarks.last() is some(added)
      and @interview.remarks == old @interview.remarks + [added]
      and added.passage == passage
      and added.wording == tag.rest.cut('"').0.trim()
  } else {
    @interview.remarks == old @interview.remarks
  }

  keyword = tag.keyword else fail mistake_in(tag, "{tag.name} isn't {tags.every_name()}")
  match keyword {
    :event | :note => {}
    :title if @interview.title is none => @interview.title = tag.rest
    :title => fail mistake_in(tag, "there's already a title")
    :interviewed => @set_year(tag)
    :about if passage is some(at) => @add_subjects(tag, at)
    :clue if passage is some(at) => @add_remark(tag, at, reason_below(tag, paragraph))
    :about | :clue =>
      fail mistake_in(tag, "{tag.name} has to touch its passage, with no blank line between them")
    :aside => check_aside(tag, paragraph)
    :record => @add_document(tag)
  }
}

fn Parser.set_year(edit self, tag: Tag) {
  if @has_year_tag { fail mistake_in(tag, "there's already an @interviewed") }
  @has_year_tag = true
  year =
    phrase.year(tag.rest) else fail mistake_in(tag, "@interviewed needs one year, such as 1985")
  @interview.held = Held { year, line_number: tag.line_number }
}

// Returns the reason that an @aside on the next line gives, if there is one.
fn reason_below(tag: Tag, paragraph: Paragraph) -> Text? {
  below = try paragraph.tag_on(tag.line_number + 1)
  if below.keyword == :aside { below.rest } else { none }
}

fn check_aside(tag: Tag, paragraph: Paragraph) {
  if paragraph.tag_on(tag.line_number - 1)?.keyword != :clue {
    fail mistake_in(tag, "@aside has to be on the line directly after a @clue")
  }

  if hidden.is_all_invisible(tag.rest) { fail mistake_in(tag, "@aside needs a reason") }
}

fn Parser.event_named(self, name: Str, tag: Tag) -> Size {
  @events_by_name.get(name) else fail mistake_in(tag, "no @event is named {name}")
}

fn Parser.add_subjects(edit self, tag: Tag, passage: Size) {
  names = tag.rest.replace(",", " ")
  if names.is_blank() { fail mistake_in(tag, "@about needs the name of an event") }
  for name in names.words() {
    @interview.passages[passage].events.push_unique(@event_named(name, tag))
  }
}

fn Parser.clue_from(self, wording: Str, tag: Tag) -> Clue {
  (name, rest) = first_word(wording)
  parsed = phrase.parse(rest.words().list()) catch e { fail mistake_in(tag, e.message()) }
  meaning = parsed else fail mistake_in(
    tag,
    "expected a clue such as: flood in 1952, or: barn 3 years after flood",
  )

  var clue = Clue { event: @event_named(name, tag), gap: meaning.gap }
  if meaning.anchor is some(anchor) { clue.anchor = @event_named(anchor, tag) }
  if clue.anchor == clue.event { fail mistake_in(tag, "{name} can't be dated from itself") }
  clue
}

fn Parser.add_document(edit self, tag: Tag) {
  (wording, quoted) = tag.rest.cut('"')
  source = (quoted else "").strip_suffix("\"") else ""
  if hidden.is_all_invisible(source) {
    fail mistake_in(tag, "a record has to end with its source, in quotes")
  }

  clue = Clue { ..@clue_from(wording, tag), is_record: true }
  @interview.documents.push(Document {
    clue,
    wording: wording.trim(),
    source,
    line_number: tag.line_number,
  })
}

fn Parser.add_remark(edit self, tag: Tag, passage: Size, take aside: Text?) {
  (wording, quoted) = tag.rest.cut('"')
  clue = @clue_from(wording, tag)
  words = @interview.passages[passage].words
  quote: Text? = if quoted is some(after_mark) { quote_from(words, after_mark, tag) } else { none }
  @interview.remarks.push(Remark { clue, passage, wording: wording.trim(), quote, aside })
  @interview.passages[passage].events.push_unique(clue.event)
}

// A tag mustn't put words in the speaker's mouth.
fn quote_from(words: Str, after_mark: Str, tag: Tag) -> Text {
  quote = after_mark.strip_suffix("\"") else fail mistake_in(tag, "the quote has to end the line")
  if quote.is_blank() or quotes.find(words, quote) is none {
    fail mistake_in(tag, "the passage doesn't say \"{quote}\"")
  }

  quote
}
