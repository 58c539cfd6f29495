// Moving through passages and lists, on every screen that has them.
import random
import ./tellings {
  long_way_round, many_guesses, numbered_events, numbered_words, sample, telling, word_count,
}
import ./view { click, open, prose, screen_after, small, wheel_down, wheel_up, words_in }

const down_arrow = "\x1b[B"
const up_arrow = "\x1b[A"
const page_down = "\x1b[6~"
const page_up = "\x1b[5~"
const home_key = "\x1b[H"
const end_key = "\x1b[F"

test "the arrows, Page Down, Page Up, Home and End do what j, k, Space, b, g and G do" {
  (first, key, letter, passage) = each(
    ("", down_arrow, "j", 2),
    (down_arrow, up_arrow, "k", 1),
    ("", page_down, " ", 3),
    (end_key, page_up, "b", 15),
    (end_key, home_key, "g", 1),
    ("", end_key, "G", 17),
  )
  var by_key = open(sample, small), by_letter = open(sample, small)
  expect by_key.press("{first}{key}").runs() == by_letter.press("{first}{letter}").runs()
  expect by_key.app().stop().passage + 1 == passage
}

test "a page is as long when its passages tell of several events" {
  text = "@event a\n@event b\n@event c\n" + "\nHm.\n@about a b c\n".repeat(20)
  expect screen_after(" ", text).contains("▌ ¶8 ")
}

test "a page goes to the furthest passage in sight, whatever each tells of" (seed: u64) {
  var rng = random.new(seed), text = "@event a\n@event b\n@event c\n"
  for number in 0..30 {
    text.add("\nw{number}.\n{["", "@about a", "@about b a", "@about a b c"][rng.below(4)]}\n")
  }

  // At this width each passage takes three rows, and at these heights none is cut in half.
  var terminal = open(text, (120, 15 + 6 * rng.below(3)))
  for _ in 0..10 {
    (in_sight, is_down) = (words_in(terminal.press("")), rng.below(3) > 0)
    _ = terminal.press(if is_down { " " } else { "b" })
    furthest = if is_down { in_sight.last() } else { in_sight.first() }
    expect furthest == "w{terminal.app().stop().passage}."
  }
}

test "scrolling shows every word of long passages, in either order" {
  var text = "@event a\n@event b\n"
  for number in 0..300 {
    text.add("w{number}. ")
    if number == 140 { text.add("\n@clue a in 1950\n@about b\n\n") }
    if number == 150 { text.add("\n\n") }
  }

  var terminal = open(text, (60, 14)), seen = terminal.press(each("", "og")).text()
  key = each("j", " ")
  for _ in 0..100 { seen.add(terminal.press(key).text()) }
  for number in 0..300 { expect seen.contains("w{number}.") }
}

test "the wheel scrolls through a long passage, and back to its start" {
  words = numbered_words(150)
  var terminal = open(words.join(" "), (60, 14))
  start = terminal.press("").text()
  down = terminal.read_on(wheel_down())
  up = terminal.read_on(each(wheel_up(), "k", "b"))
  expect words.all(word => down.contains(word) and up.contains(word))
  expect terminal.press("").text() == start
}

fn six_hundred_words() -> List<Text> { List.filled_by(600, number => "w{number}") }

test "going up into a long passage shows its end, and then all the rest" {
  var terminal = open("First.\n\n{six_hundred_words().join(" ")}\n\nLast.", small)
  key = each("k", "b", wheel_up())
  var seen = terminal.press("G{key}").text()
  expect terminal.app().stop().passage == 1 and seen.contains("w599")
  while terminal.app().stop().passage == 1 {
    seen.add(terminal.press("").text())
    _ = terminal.press(key)
  }

  shown = Set.of(prose(seen).words().map(word => copy word))
  expect six_hundred_words().all(word => shown.has(word))
}

test "going up through a long passage's events stays at its start" {
  long = "{six_hundred_words().join(" ")}\n@about a b\n\n"
  var terminal = open("@event a\n@event b\n{long}{long}Last.", small)
  _ = terminal.press("Gk")
  while terminal.app().position == 3 { _ = terminal.press("k") }
  expect terminal.press("").text().contains(each("▌ ¶2 ", "▌ w0 w1 "))

  // This is a click on the chart's first row.
  expect terminal.press(click(50, 5)).text().contains("▌ ¶1 ")
}

test "a jump up to a long passage lands at its start" {
  long = "{six_hundred_words().join(" ")}\n@clue a before b"
  var terminal = open("@event a\n@event b\n{long}\n\nLast.\n@about a", small)
  _ = terminal.press(each("G", "GkG"))
  keys = each("g", "n", "p", "u", "w\r", "e\r", click(10, 7), click(50, 5))
  expect terminal.press(keys).text().contains("▌ w0 w1 ")
}

test "G shows the start of a long last passage, even from its end" {
  var terminal = open("First.\n\n{six_hundred_words().join(" ")}", small)
  start = terminal.press("G").text()
  expect six_hundred_words().filter(word => prose(start).words().has(word))
    == six_hundred_words()[..136]
  expect not terminal.press("    ").text().contains("w599")
  expect terminal.press(" ").text().contains("w599")
  expect terminal.press("G").text() == start
}

test "every passage of a drawn interview can be read, in either order" (seed: u64) {
  var rng = random.new(seed), clues = List<Text>()
  for _ in 0..=rng.below(10) {
    (a, b) = (rng.below(5), 1 + rng.below(4))
    clue = if rng.below(3) == 0 { "e{a} in {1950 + b}" } else { "e{a} after e{(a + b) % 5}" }
    clues.push(if rng.below(3) == 0 { "{clue}\n@about e{b}" } else { clue })
  }

  text = telling(numbered_events(5), clues, :numbered)
  var terminal =
    open("{text}\nw{word_count(clues.size)}.", (50 + rng.below(50), 12 + rng.below(15)))
  _ = terminal.press(["", "og"][rng.below(2)])
  seen = terminal.read_on(["j", " "][rng.below(2)])
  for number in 0..=word_count(clues.size) { expect seen.contains("w{number}.") }
}

test "scrolling from either end shows every word, in either order or a list of remarks" (
  seed: u64,
) {
  var rng = random.new(seed), text = "@event a\n@event b\n", word_count = 0
  screen = ["", "o", "w", "c", "s"][rng.below(5)]
  for passage in 0..2 + rng.below(4) {
    text.add("\n")
    for _ in 0..=rng.below([5, 40, 150][rng.below(3)]) {
      text.add("w{word_count}. ")
      word_count += 1
    }

    text.add("\n@clue a in {1950 + 2 * passage}\n")
    if screen == "s" { text.add("@aside No\n") }
    if rng.below(2) == 0 { text.add("@about b\n") }
  }

  var terminal = open(text, (50 + rng.below(30), 12 + rng.below(12)))

  // The wheel has to be over the text, which on any screen reaches down to the border.
  row = terminal.press("{screen}g").text().lines().find_where(line => line.starts_with("╰"))
    else panic("it has a border")
  for keys in [["j", " ", wheel_down(row)], ["k", "b", wheel_up(row)]] {
    seen = terminal.read_on(keys[rng.below(3)])
    for number in 0..word_count { expect seen.contains("w{number}.") }
  }
}

test "a conflict, or a date's support, can be read to its end though it doesn't fit" {
  clues = if each(true, false) { long_way_round() } else { many_guesses() }
  text = telling(numbered_events(44), clues, :numbered)
  var terminal = open(text, each(small, (60, 14)))
  _ = terminal.press(each("c", "w"))
  seen = terminal.read_on(each("j", " "))
  for at, clue in clues { expect seen.contains("¶{at + 1} {clue}") }
  for number in 0..word_count(clues.size) { expect seen.contains("w{number}.") }

  _ = terminal.press("\r")
  expect terminal.is_reading() and terminal.app().stop().passage >= 43
}

test "a long source or reason can be read whole at 80 by 24, wherever it's listed" {
  words = numbered_words(each(8, 500))
  long = words.join(each(" ", "\t"))
  (source, reason, keys) =
    each((long[..], "No", each("w", "s", "c")), ("Deed", long[..], each("w", "s")))
  text = "@record a in 1950 \"{source}\"\n"
    + telling("a b", ["a in 1900", "a in 1901\n@aside {reason}", "b after a", "b in 1940"])
  var terminal = open(text, small)
  _ = terminal.press(keys)
  seen = terminal.read_on("j")
  expect words.all(word => seen.contains(word))
}
