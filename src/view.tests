// The helpers that every screen's tests use to run the view, and then the tests of the whole of it.
import random
import extra/tui { Frame, Style }
import ./budget { Patience }
import ./interview
import ./tellings { sample, telling, three_asides, too_late, two_quarrels }

// Sizes of terminal. A tall one has room for all of any list.
pub const small = (80, 24)
pub const tall = (80, 100)
const roomy = (100, 30)

// A Session runs the view with no real terminal.
pub type Terminal { viewer: Viewer, session: ui.Session }

pub fn open(text: Str, size: (Int, Int) = roomy, patience: Patience = Patience {}) -> Terminal {
  app = App.open(Story(interview.parse(text), patience)) else panic("it has no passages")
  Terminal { viewer: Viewer(app), session: ui.Session.new(size) }
}

pub fn Terminal.press(edit self, keys: Str) -> Frame {
  @session.send_keys(keys, uses_alt: false)
  @session.render((edit provider) => with ui.View = edit provider { show(edit @viewer) })
}

// Returns all that was on the screen while `key` was pressed until it did no more.
pub fn Terminal.read_on(edit self, key: Str) -> Text {
  var seen = @press("").text()
  loop {
    before = @place()
    seen.add(@press(key).text())
    if @place() == before { return seen }
  }
}

fn Terminal.place(self) -> (Size, Scroll, Size, Scroll) {
  (@viewer.app.position, @viewer.transcript_scroll, @viewer.selected, @viewer.scroll)
}

pub fn Terminal.app(self) -> read App { @viewer.app }

pub fn Terminal.is_reading(self) -> Bool { @viewer.screen is :reading }

// What a terminal sends for the mouse. Columns and rows count from 1, and the wheel is over the
// text.
pub fn click(column: Int, row: Int) -> Text { "\x1b[<0;{column};{row}M" }
pub fn wheel_up(row: Int = 5) -> Text { "\x1b[<64;10;{row}M" }
pub fn wheel_down(row: Int = 5) -> Text { "\x1b[<65;10;{row}M" }

pub const escape = "\x1b"

pub fn screen_after(keys: Str, text: Str = sample, size: (Int, Int) = roomy) -> Text {
  var terminal = open(text, size)
  terminal.press(keys).text()
}

// Returns what a page says, without its borders or the ends of its rows.
pub fn prose(screen: Str) -> Text {
  screen.replace("│", " ").replace("▌", " ").replace("\u{a0}", " ").words().list().join(" ")
}

pub fn prose_after(keys: Str, text: Str, size: (Int, Int)) -> Text {
  prose(screen_after(keys, text, size))
}

// Returns the number of the passage that's selected after each of `keys`.
pub fn passages_visited(first_keys: Str, keys: Str) -> List<Int> {
  var terminal = open(sample), visited = List<Int>()
  _ = terminal.press(first_keys)
  for key in keys.chars {
    _ = terminal.press("{key}")
    visited.push(terminal.app().stop().passage + 1)
  }

  visited
}

// Returns the speaker's words that are on the screen, if they're w0. w1. and so on.
pub fn words_in(frame: Frame) -> List<Text> {
  words = frame.text().replace("│", " ").words().map(word => copy word)
  words.filter(word => word.starts_with("w") and word.ends_with("."))
}

pub fn passages_as_lived(text: Str) -> List<Int> {
  Story(interview.parse(text)).stops(:lived).map(stop => stop.passage + 1)
}

pub fn underlined_in(frame: Frame) -> List<Text> { pieces_where(frame, style => style.underline) }

// Speech is what's in the plain style.
pub fn speech_in(frame: Frame) -> List<Text> { pieces_where(frame, style => style == Style {}) }

fn pieces_where(frame: Frame, is_wanted: fn(Style) -> Bool) -> List<Text> {
  frame.runs().flat_map(row => row.filter(piece => is_wanted(piece.style))).map(piece => piece.text)
}

test "README.md's first interview shows what that page says" {
  text = """
    @title Ida Marsh
    @event move The move to Alder
    @event barn The barn fire

    IDA: The barn burned two winters after we moved.
    @clue barn two winters after move "two winters after we moved"

    IDA: We came to Alder in fifty-three.
    @clue move in 1953 "in fifty-three"
    """
  expect screen_after("", text, small).contains(
    each("no conflicts", "▌ ¶1 The barn fire, 1954–1955", " ¶2  ■■■■■■■■■■ The move to Alder")
  )
  expect prose_after("w", text, small)
    .contains(each("Support for 1954–1955 ¶1 barn two winters after move", "¶2 move in 1953"))
  lived = screen_after("w{escape}o", text, small).lines()
  expect lived[1].contains("In the order lived") and lived[2].contains("¶2 The move to Alder, 1953")
}

test "wherever the reader is, looking at something else doesn't lose the place" (seed: u64) {
  var rng = random.new(seed), text = "@event a {"long title ".repeat(rng.below(9))}\n@event b\n"
  for number in 0..600 {
    text.add("w{number}. ")
    if number % 200 == 199 { text.add("\n@clue b in {2000 - number}\n@about a\n\n") }
  }

  var terminal = open(text, (60 + rng.below(30), 12 + rng.below(6)))
  for _ in 0..rng.below(20) { _ = terminal.press(["j", "j", " ", "k", "o"][rng.below(5)]) }
  start = terminal.press("")
  for keys in ["w", "e", "c", "?", "ewc"] {
    _ = terminal.press("{keys} j")
    expect terminal.press(escape).text() == start.text()
  }

  // The passage's heading may be another height in the other order.
  switched = words_in(terminal.press("o"))
  is_past_heading = start.text().contains("│↑ w")
  if is_past_heading { expect switched == words_in(start) }
}

test "no keys break a screen of any size" (choices: List<u8>, columns: u8, rows: u8) {
  keys = "jkjk gGbonpuwcse?\r{escape}".char_list()
  quarrels = two_quarrels(1948) + "@clue flood in 1900\n@clue move in 1900\n@aside A slip"
  text = each(sample, quarrels, "@interviewed 1949\n{quarrels}", too_late())
  var terminal = open(text, (columns % 130, rows % 40))
  for choice in choices.first_items(40) { _ = terminal.press("{keys[choice % keys.size]}") }
}

test "? explains the keys" {
  expect screen_after("?").contains("Go to the next undated passage")
}

test "? and a tangled date say how to settle a remark, at 80 by 24" {
  expect prose_after("?", sample, small).contains(
    each(
      "s See the settled remarks",
      `@record EVENT WHEN "SOURCE"`,
      "@aside REASON",
      "A telling of the episode that you're reading",
    )
  )
  var terminal = open(sample, small, Patience { conflict_steps: 0 })
  expect prose(terminal.press("jjjw").text()).contains(
    "Settle some first: cite a document with @record, or put @aside and a reason after a @clue."
  )
}

test "the top row counts settled remarks beside conflicts, and only if there are any" {
  text = telling("a", ["a in 1950", "a in 1951", "a in 1952\n@aside No", "a in 1953\n@aside No"])
  expect prose_after("", text, small).contains("! 1 conflict · 2 settled")
  expect not screen_after("").contains("settled")
}

test "every key that's offered fits at 80 by 24" {
  expect prose_after("", three_asides(), small)
    .ends_with("o order n returns u undated w why c conflicts s settled e events ? keys q quit")
}
