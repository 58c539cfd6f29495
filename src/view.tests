// The helpers that every screen's tests use to run the view, and then the tests of the whole of it.
import random
import extra/tui { Frame, Style }
import ./budget { Patience }
import ./interview
import ./tellings {
  citing, corrected_sample, documented_sample, gazette, interviewed, long_way_round,
  numbered_events, sample, telling, thirty_steps, three_asides, too_late, two_quarrels,
}

// Sizes of terminal. A tall one has room for all of any list.
pub const small = (80, 24)
pub const tall = (80, 100)
const roomy = (100, 30)

// A Session runs the view with no real terminal.
pub type Terminal { viewer: Viewer, session: ui.Session }

pub fn open(text: Str, size: (Int, Int) = roomy, patience: Patience = Patience {}) -> Terminal {
  app = App.open(Story(interview.parse(text), patience)) else panic("it has no passages")
  Terminal { viewer: Viewer(app), session: ui.Session.new(size) }
}

pub fn Terminal.press(edit self, keys: Str) -> Frame {
  @session.send_keys(keys, uses_alt: false)
  @session.render((edit provider) => with ui.View = edit provider { show(edit @viewer) })
}

// Returns all that was on the screen while `key` was pressed until it did no more.
pub fn Terminal.read_on(edit self, key: Str) -> Text {
  var seen = @press("").text()
  loop {
    before = @place()
    seen.add(@press(key).text())
    if @place() == before { return seen }
  }
}

fn Terminal.place(self) -> (Size, Scroll, Size, Scroll) {
  (@viewer.app.position, @viewer.transcript_scroll, @viewer.selected, @viewer.scroll)
}

pub fn Terminal.app(self) -> read App { @viewer.app }

pub fn Terminal.is_reading(self) -> Bool { @viewer.screen is :reading }

// What a terminal sends for the mouse. Columns and rows count from 1, and the wheel is over the
// text.
pub fn click(column: Int, row: Int) -> Text { "\x1b[<0;{column};{row}M" }
pub fn wheel_up(row: Int = 5) -> Text { "\x1b[<64;10;{row}M" }
pub fn wheel_down(row: Int = 5) -> Text { "\x1b[<65;10;{row}M" }

pub const escape = "\x1b"

pub fn screen_after(keys: Str, text: Str = sample, size: (Int, Int) = roomy) -> Text {
  var terminal = open(text, size)
  terminal.press(keys).text()
}

// Returns what a page says, without its borders or the ends of its rows.
pub fn prose(screen: Str) -> Text {
  screen.replace("│", " ").replace("▌", " ").replace("\u{a0}", " ").words().list().join(" ")
}

pub fn prose_after(keys: Str, text: Str, size: (Int, Int)) -> Text {
  prose(screen_after(keys, text, size))
}

// Returns the number of the passage that's selected after each of `keys`.
pub fn passages_visited(first_keys: Str, keys: Str) -> List<Int> {
  var terminal = open(sample), visited = List<Int>()
  _ = terminal.press(first_keys)
  for key in keys.chars {
    _ = terminal.press("{key}")
    visited.push(terminal.app().stop().passage + 1)
  }

  visited
}

// Returns the speaker's words that are on the screen, if they're w0. w1. and so on.
pub fn words_in(frame: Frame) -> List<Text> {
  words = frame.text().replace("│", " ").words().map(word => copy word)
  words.filter(word => word.starts_with("w") and word.ends_with("."))
}

pub fn passages_as_lived(text: Str) -> List<Int> {
  Story(interview.parse(text)).stops(:lived).map(stop => stop.passage + 1)
}

pub fn underlined_in(frame: Frame) -> List<Text> { pieces_where(frame, style => style.underline) }

// Speech is what's in the plain style.
pub fn speech_in(frame: Frame) -> List<Text> { pieces_where(frame, style => style == Style {}) }

fn pieces_where(frame: Frame, is_wanted: fn(Style) -> Bool) -> List<Text> {
  frame.runs().flat_map(row => row.filter(piece => is_wanted(piece.style))).map(piece => piece.text)
}

test "wherever the reader is, looking at something else doesn't lose the place" (seed: u64) {
  var rng = random.new(seed), text = "@event a {"long title ".repeat(rng.below(9))}\n@event b\n"
  for number in 0..600 {
    text.add("w{number}. ")
    if number % 200 == 199 { text.add("\n@clue b in {2000 - number}\n@about a\n\n") }
  }

  var terminal = open(text, (60 + rng.below(30), 12 + rng.below(6)))
  for _ in 0..rng.below(20) { _ = terminal.press(["j", "j", " ", "k", "o"][rng.below(5)]) }
  start = terminal.press("")
  for keys in ["w", "e", "c", "?", "ewc"] {
    _ = terminal.press("{keys} j")
    expect terminal.press(escape).text() == start.text()
  }

  // The passage's heading may be another height in the other order.
  switched = words_in(terminal.press("o"))
  is_past_heading = start.text().contains("│↑ w")
  if is_past_heading { expect switched == words_in(start) }
}

test "no keys break a screen of any size" (choices: List<u8>, columns: u8, rows: u8) {
  keys = "jkjk gGbonpuwcse?\r{escape}".char_list()
  quarrels = two_quarrels(1948) + "@clue flood in 1900\n@clue move in 1900\n@aside A slip"
  text = each(sample, quarrels, "@interviewed 1949\n{quarrels}", too_late())
  var terminal = open(text, (columns % 130, rows % 40))
  for choice in choices.first_items(40) { _ = terminal.press("{keys[choice % keys.size]}") }
}

test "c shows conflicting memories together, with their passages" {
  screen = screen_after("c")
  expect screen.contains("Remarks in ¶4, ¶5, ¶13 can't all be right: they miss by 2 years.")
  expect screen.contains(
    each("That was forty-seven", "three years after the flood", "June of fifty-two")
  )
  expect passages_visited("c", "G\r") == [1, 13]
}

test "c opens the conflict that the reader is at, and n goes to the others" {
  text = "@event a\n@event b\nOne.\n@clue a in 1950\n@clue a in 1951\n\n"
    + "Two.\n@clue b before a\n@clue b after a"
  expect screen_after("", text).contains("! 2 conflicts")
  expect screen_after("jc", text).contains("an event would come before itself")
  expect screen_after("jcn", text).contains("can't both be right: they miss by 1 year.")
  expect screen_after("c", "Hm.").contains("no conflicts")
}

test "c on the why screen opens the conflict that it shows" {
  text = "@event a\n@event b\nOne.\n@clue a in 1950\n@clue a in 1951\n\n"
    + "Two.\n@clue b in 1960\n@clue b in 1961"
  expect screen_after("ejw", text).contains("▌ ¶2 b in 1960")
  expect screen_after("ejwc", text).contains("Conflict 2 of 2")
}

test "from any screen, c opens the conflict behind what's selected" {
  // Every event has a conflict of its own, and the last three are dated from the first three.
  var clues = List<Text>()
  for event in 0..3 {
    year = 1900 + 20 * event
    clues += ["e{event} in {year}", "e{event} in {year + 1}"]
    clues += ["e{event + 3} 5 years after e{event}", "e{event + 3} 7 years after e{event}"]
  }

  // In lived order they're e0 e3 e1 e4 e2 e5, and so are their conflicts.
  var terminal = open(telling(numbered_events(6), clues, :numbered))
  chosen = each(0..6)
  _ = terminal.press("{each("", "G")}eg{"j".repeat(chosen)}")
  (keys, expected) = each(("", chosen), ("w", chosen), ("\r", chosen), ("wj", chosen - chosen % 2))
  expect terminal.press("{keys}c").text().contains("Conflict {expected + 1} of 6")
}

test "a conflict says what's wrong, however many passages it has" {
  var terminal =
    open(telling(numbered_events(44), long_way_round(), :numbered), each(small, (60, 14)))
  words = prose(terminal.press("c").text())
  expect words.contains("Remarks in 45 passages can't all be right: they miss by 1 year.")
}

const mark = "the rest agree without this"

test "the one remark that would end a conflict is named and marked, whichever is selected" {
  text = telling("flood", ["flood in 1950", "flood in 1949-1951", "flood in 1960"])
  screen = prose_after(each("c", "cj", "cjj"), text, small)
  expect screen.contains("The rest agree without one remark in ¶3. flood, 1950 or 1960 (disputed)")
  expect screen.contains("¶3 flood in 1960 ! conflict 1 {mark}") and screen.count(mark) == 1
}

test "no remark is named if any would do, or if none would" {
  clues: List<Text> = ["flood in 1950", "flood in 1952", "flood in 1954"]
  screen = prose_after("c", telling("flood", clues[..each(2, 3)]), small)
  expect screen.contains("can't both be right") and not screen.contains("rest agree")
}

test "each of several leads is named and marked, and each conflict has its own" {
  text = telling("move barn flood", [
    "move in 1950",
    "move in 1950",
    "barn 2 years after move",
    "barn in 1960",
    "flood before barn",
    "flood after barn",
    "barn after flood",
  ])
  screen = prose_after(each("c", "cnn"), text, small)
  expect screen.contains("The rest agree without one remark in ¶3 or ¶4.")
  expect screen.contains("¶3 barn 2 years after move ! conflict 1 {mark}")
  expect screen.contains("¶4 barn in 1960 ! conflict 1 {mark}") and screen.count(mark) == 2
  expect prose_after(each("cn", "cp"), text, small)
    .contains("The rest agree without one remark in ¶6.")
  expect not prose_after("jjw", text, small).contains(mark)
}

test "the leads' passages are each named once, and counted if there are more than six" {
  (links, named) = each((5, "¶3 or ¶4 or ¶5 or ¶6 or ¶7 or ¶8"), (6, "7 passages"))
  var clues: List<Text> = ["e0 in 1900", "e0 in 1900"]
  clues += List.filled_by(links, event => "e{event + 1} 1 year after e{event}")
  clues.push("e9 1 year after e{links}\n@clue e9 in 1950")
  screen = prose_after("cG", telling(numbered_events(10), clues, :numbered), small)
  expect screen.contains("is in 2 such sets. The rest agree without one remark in {named}.")
}

// test/large.py tries these tangles with the program's full patience.
const hasty = Patience { conflict_steps: 10_000 }

test "one remark that tangles thirty events is named, though the search gives up" {
  var terminal =
    open(telling(numbered_events(30), thirty_steps() + ["e29 in 1989"], :numbered), small, hasty)
  first = prose(terminal.press("c").text())
  expect first.contains("too tangled to finish") and first.contains("they miss by 10 years.")
  expect first.contains("The rest agree without one remark in ¶87.") and not first.contains(mark)
  last = prose(terminal.press("G").text())
  expect last.contains("such sets. The rest agree without one remark in ¶87.")
  expect last.contains("¶87 e29 in 1989 ! conflict 1 {mark}") and last.count(mark) == 1
}

test "at an event that's too tangled to date, c opens the conflict that tangles it" {
  var row: List<Text> = ["e0 in 1930"]
  row += List.filled_by(7, event => "e{event + 1} 3 years after e{event}")
  var clues: List<Text> = ["a in 1950", "a in 1951"]
  clues += row + row + row + ["e7 in 1955"]
  text = telling("a e0 e1 e2 e3 e4 e5 e6 e7", clues) + "\nSo.\n@about e4"
  var terminal = open(text, small, Patience { dating_work: 25_000_000 })
  expect terminal.press("G").text().contains("e4, too tangled to date")
  expect terminal.press("c").text().contains("Conflict 2 of 2")
  _ = terminal.press(escape)
  expect terminal.press("gc").text().contains("Conflict 1 of 2")
}

test "from any screen, c at a tangled event opens a conflict in its own group" (seed: u64) {
  // Event n is in group n % 3. Each group's one conflict is about its first event.
  var rng = random.new(seed), clues = List<Text>()
  for event in 0..3 { clues += ["e{event} in 1950", "e{event} in 1951"] }
  for event in 3..9 {
    clues.push("e{event} after e{event % 3 + 3 * rng.below(event / 3)}")
  }

  // A remark that's set aside links nothing.
  event = rng.below(9)
  clues.push("e{event} after e{(event + 1) % 9}\n@aside No")
  var terminal =
    open(telling("e0 e1 e2 e3 e4 e5 e6 e7 e8", clues), small, Patience { dating_work: 0 })
  place = terminal.app().story.events_as_lived.find(event) else panic("it's listed")
  in_list = "geg{"j".repeat(place)}"
  for keys in ["G", "Gw", "gs", "gsw", in_list[..], "{in_list}w", "Go"] {
    expect terminal.press(keys).text().contains("e{event}, too tangled to date")
    expect terminal.press("c").text().contains("Conflict {event % 3 + 1} of 3")
    _ = terminal.press(escape)
  }
}

test "at a tangled event, c prefers its passage's conflict, and then one that names the event" {
  (last, keys, expected) =
    each(("@about c\n@clue a in 1952", "c", 1), ("@about c", each("c", "wc"), 3))
  text = telling("a b c", [
    "a in 1950", "a in 1951", "b in 1960", "b in 1961", "c 1 year after b", "c 2 years after b",
  ])
  var terminal = open("{text}\nSo.\n{last}", small, Patience { dating_work: 0 })
  expect terminal.press("gjjjjjj").text().contains("▌ ¶7 c, too tangled to date")
  expect terminal.press(keys).text().contains("Conflict {expected} of 3")
}

test "a passage's own conflict comes before one that's only linked to its tangled event" {
  clues: List<Text> = ["b in 1960", "b in 1961", "a in 1950", "c after b\n@clue a in 1951"]
  var terminal = open(telling("a b c", clues), small, Patience { dating_work: 0 })
  expect terminal.press("jjj{each("", "w")}c").text().contains("Conflict 2 of 2")
}

const no_lead = "Leaving out one remark isn't enough."

test "a tangle that no one remark would end says so, and a conflict in another group doesn't" {
  guesses = [1950, 1952, 1954].map(year => "e30 in {year}")
  clues = thirty_steps() + ["e29 in 1989", "e5 in 1900"] + guesses
  var terminal = open(telling(numbered_events(31), clues, :numbered), small, hasty)
  tangle = prose(terminal.press("c").text())
  expect tangle.contains(no_lead) and not tangle.contains("rest agree")
  other = prose(terminal.press("p").text())
  expect other.contains("¶89 e30 in 1950") and not other.contains(no_lead)
}

test "one remark is never said not to be enough if it is, wherever the search gives up" {
  clues: List<Text> = ["flood in 1960", "flood in 1950", "flood in 1950"]
  var terminal =
    open(telling("flood", clues[..each(2, 3)]), small, Patience { conflict_steps: each(0..20) })
  expect not terminal.press("c").text().contains(no_lead)
}

test "a lead's mark is in one piece, however long the remark is" {
  name = "x".repeat(each(1..80))
  var terminal = open(telling(name, [1950, 1950, 1960].map(year => "{name} in {year}")), small)
  expect terminal.press("cG").text().count(mark) == 1
}

test "? explains the keys" {
  expect screen_after("?").contains("Go to the next undated passage")
}

test "? and a tangled date say how to settle a remark, at 80 by 24" {
  expect prose_after("?", sample, small).contains(
    each(
      "s See the settled remarks",
      `@record EVENT WHEN "SOURCE"`,
      "@aside REASON",
      "A telling of the episode that you're reading",
    )
  )
  var terminal = open(sample, small, Patience { conflict_steps: 0 })
  expect prose(terminal.press("jjjw").text()).contains(
    "Settle some first: cite a document with @record, or put @aside and a reason after a @clue."
  )
}

test "the top row counts settled remarks beside conflicts, and only if there are any" {
  text = telling("a", ["a in 1950", "a in 1951", "a in 1952\n@aside No", "a in 1953\n@aside No"])
  expect prose_after("", text, small).contains("! 1 conflict · 2 settled")
  expect not screen_after("").contains("settled")
}

test "s lists a remark that's set aside, with its reason and its passage" {
  expect prose_after("s", corrected_sample(), small)
    .contains("¶13 wedding in 1952 set aside: She corrected this later IDA: June of fifty-two")
  expect prose_after("s\r", corrected_sample(), small)
    == prose_after("jjjjjn", corrected_sample(), small)
  expect prose_after("js{escape}", corrected_sample(), small)
    == prose_after("j", corrected_sample(), small)
}

test "with nothing settled, s isn't offered" { expect screen_after("s") == screen_after("") }

test "s opens at the passage's first settled remark, and w and c follow what's selected" {
  (keys, entry, event, conflict) = each(
    ("js", "¶2 b in 1901", "b, 1960–1961", 1),
    ("jsj", "¶2 a in 1902", "a, 1950–1951", 2),
    ("Gs", "¶1 a in 1900", "a, 1950–1951", 2),
  )
  expect screen_after(keys, three_asides()).contains("▌ {entry}")
  why = screen_after("{keys}w", three_asides())
  expect why.contains("Why this date?") and why.contains(event)
  expect screen_after("{keys}c", three_asides()).contains("Conflict {conflict} of 2")
}

test "every key that's offered fits at 80 by 24" {
  expect prose_after("", three_asides(), small)
    .ends_with("o order n returns u undated w why c conflicts s settled e events ? keys q quit")
}

test "two conflicts that share only a record each list it last, and name no lead" {
  text = two_quarrels(1948)
  (keys, listed) = each(
    ("c", "¶1 wedding 3 years after flood ! conflict 1 Hm. ¶2 wedding in 1950 ! conflict 1 Hm."),
    ("cnG\r", "¶3 move 1 year after flood ! conflict 2 Hm. ¶4 move in 1948 ! conflict 2 Hm."),
  )
  screen = prose_after(keys, text, small)
  expect screen.contains("{listed} Record flood in 1949 Source: Deed")
  expect screen.contains("can't both be right: they miss by 2 years. That rests on 1 record.")
  expect screen.contains("! 2 conflicts") and not screen.contains(each("settled", "rest agree"))
  expect prose_after("e", text, small).contains(
    each("flood, 1949 No", "wedding, 1950 or 1952 (disputed)", "move, 1948 or 1950 (disputed)")
  )
}

test "they're still two if their remarks also clash among themselves" {
  text = two_quarrels(1955)
  (keys, listed) = each(
    ("c", "¶1 wedding 3 years after flood ! conflict 1 Hm. ¶2 wedding in 1950 ! conflict 1 Hm."),
    ("cn", "¶3 move 1 year after flood ! conflict 2 Hm. ¶4 move in 1955 ! conflict 2 Hm."),
  )
  screen = prose_after(keys, text, small)
  expect screen.contains(each("! 2 conflicts", "─ {listed} Record flood in 1949 Source: Deed"))
  expect prose_after("e", text, small).contains(
    each("flood, 1949 No", "wedding, 1950 or 1952 (disputed)", "move, 1950 or 1955 (disputed)")
  )
}

test "a record that's in several of a conflict's sets is listed once" {
  text = citing(["a in 1949"]) + telling("a b", ["b in 1950", "b in 1951", "b 3 years after a"])
  screen = prose_after("cG", text, small)
  expect screen.contains("Conflict 1 of 1") and screen.count("Record a in 1949") == 1
  expect screen.contains("The selected record is in 2 such sets. a, 1949 ─")
}

test "a record clears a remark that every reading keeps" {
  told =
    telling("flood wedding", ["flood in 1949", "wedding 3 years after flood", "wedding in 1940"])
  expect prose_after("c", told, small).contains("Remarks in ¶1, ¶2, ¶3 can't all be right")

  text = citing(["flood in 1948-1950"]) + told
  screen = prose_after("c", text, small)
  expect screen.contains("Conflict 1 of 1") and not screen.contains(each("¶1", "rest agree"))
  expect screen.contains(
    "¶2 wedding 3 years after flood ! conflict 1 Hm. ¶3 wedding in 1940 ! conflict 1 Hm. "
      + "Record flood in 1948-1950"
  )
  expect prose_after("w", text, small).contains("Support for 1949 ¶1 flood in 1949 Hm.")
  expect prose_after("", text, small).count("! conflict 1") == 2
  expect prose_after("e", text, small)
    .contains(each("flood, 1949 Told", "wedding, 1940 or 1952 (disputed)"))
}

test "a record is never a lead, though the rest would agree without it" {
  text = citing(["a in 1949"]) + telling("a b", ["b in 1950", "b in 1950", "b 3 years after a"])
  screen = prose_after("c", text, small)
  expect screen.contains("The rest agree without one remark in ¶3.") and screen.count(mark) == 1
}

test "s follows an overruled remark with its record, where Enter does nothing" {
  screen = prose_after(each("s", "sj\r"), documented_sample(), small)
  expect screen.contains("¶4 flood in 1947 overruled INTERVIEWER: On a roof?")
  expect screen.contains("hear the cattle. {gazette}")
}

test "s shows just the records that are needed, and w explains the selected one's event" {
  text = citing(["birth in 1929", "school in 1945"])
    + telling("birth school sale", ["school at age 14", "school at age 15"])
    + citing(["sale in 1970"])
  screen = prose_after("s", text, small)
  expect screen.contains(
    "¶1 school at age 14 overruled Hm. Record birth in 1929 Source: Deed Record school in 1945"
  )
  expect screen.contains("1 settled") and not screen.contains(each("¶2", "sale"))
  expect prose_after("sjw", text, small).contains("Support for 1929 Record birth in 1929")
  expect prose_after("e", text, small).contains("sale, 1970 No passage tells of it.")
}

test "five remarks don't outvote a record, and one that's also set aside is just that" {
  (aside, first) = each(("", "overruled"), ("\n@aside A slip", "set aside: A slip"))
  clues = List.filled_by(5, at => "flood in 1947{if at == 0 { aside } else { "" }}")
  screen = prose_after("s", citing(["flood in 1948-1950"]) + telling("flood", clues), tall)
  expect screen.contains("no conflicts · 5 settled") and screen.contains("flood, 1948–1950 ─")
  expect screen.contains("¶1 flood in 1947 {first} Hm.") and screen.count("¶1") == 1
  expect screen.count(each("overruled", "Record")) == if aside.is_empty() { 5 } else { 4 }
}

test "the interview's year overrules a remark that puts an event after it" {
  text = interviewed + telling("trip", ["trip in 1986", "trip after 1979"])
  screen = prose_after(each("s", "sj\r"), text, small)
  expect screen.contains("no conflicts · 1 settled") and screen.contains("trip, 1980–1985")
  expect screen.contains("¶1 trip in 1986 overruled Hm. Interviewed in 1985")
}

test "a conflict lists the interview's year once, however many events it puts later" {
  screen = prose_after(each("cG", "cG\r"), too_late(), small)
  expect screen.contains(
    "Remarks in ¶1, ¶3 can't both be right: they miss by 2 years. That rests on the interview's year. "
      + "The selected record is in 2 such sets. The rest agree without one remark in ¶1."
  )
  expect screen.contains("¶3 sale 3 years after shop ! conflict 1 Hm. Interviewed in 1985 ╰")
}

test "a conflict can rest on a record and the interview's year" {
  text = interviewed
    + citing(["sale 1 year after trip", "move after sale"])
    + telling("shop trip sale move", ["shop in 1984", "trip 1 year after shop"])
  expect prose_after("c", text, small).contains(
    each(
      "they miss by 1 year. That rests on 1 record and the interview's year. shop,",
      "Hm. Record sale 1 year after trip Source: Deed Interviewed in 1985 ╰",
    )
  )
}

test "c goes by the passage in the transcript, and by the event after w" {
  text = telling("a b", ["a in 1950\n@clue b in 1960", "a in 1951", "b in 1961"])
  expect prose_after("j", text, small).contains("b, 1960–1961 (disputed) Told in 2 passages: ¶1 ¶3")
  expect prose_after("jc", text, small).contains(each("Conflict 1 of 2", "¶2 a in 1951"))
  expect prose_after("jwc", text, small).contains(each("Conflict 2 of 2", "¶3 b in 1961"))
}
