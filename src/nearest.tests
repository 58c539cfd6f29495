import random
import ./budget { Patience }
import ./tellings { numbered_events, telling }
import ./view { escape, open, prose_after, screen_after, small }

test "c opens the conflict that the reader is at, and n goes to the others" {
  text = "@event a\n@event b\nOne.\n@clue a in 1950\n@clue a in 1951\n\n"
    + "Two.\n@clue b before a\n@clue b after a"
  expect screen_after("", text).contains("! 2 conflicts")
  expect screen_after("jc", text).contains("an event would come before itself")
  expect screen_after("jcn", text).contains("can't both be right: they miss by 1 year.")
  expect screen_after("c", "Hm.").contains("no conflicts")
}

test "c on the why screen opens the conflict that it shows" {
  text = "@event a\n@event b\nOne.\n@clue a in 1950\n@clue a in 1951\n\n"
    + "Two.\n@clue b in 1960\n@clue b in 1961"
  expect screen_after("ejw", text).contains("▌ ¶2 b in 1960")
  expect screen_after("ejwc", text).contains("Conflict 2 of 2")
}

test "c goes by the passage in the transcript, and by the event after w" {
  text = telling("a b", ["a in 1950\n@clue b in 1960", "a in 1951", "b in 1961"])
  expect prose_after("j", text, small).contains("b, 1960–1961 (disputed) Told in 2 passages: ¶1 ¶3")
  expect prose_after("jc", text, small).contains(each("Conflict 1 of 2", "¶2 a in 1951"))
  expect prose_after("jwc", text, small).contains(each("Conflict 2 of 2", "¶3 b in 1961"))
}

test "from any screen, c opens the conflict behind what's selected" {
  // Every event has a conflict of its own, and the last three are dated from the first three.
  var clues = List<Text>()
  for event in 0..3 {
    year = 1900 + 20 * event
    clues += ["e{event} in {year}", "e{event} in {year + 1}"]
    clues += ["e{event + 3} 5 years after e{event}", "e{event + 3} 7 years after e{event}"]
  }

  // In lived order they're e0 e3 e1 e4 e2 e5, and so are their conflicts.
  var terminal = open(telling(numbered_events(6), clues, :numbered))
  chosen = each(0..6)
  _ = terminal.press("{each("", "G")}eg{"j".repeat(chosen)}")
  (keys, expected) = each(("", chosen), ("w", chosen), ("\r", chosen), ("wj", chosen - chosen % 2))
  expect terminal.press("{keys}c").text().contains("Conflict {expected + 1} of 6")
}

test "at an event that's too tangled to date, c opens the conflict that tangles it" {
  var row: List<Text> = ["e0 in 1930"]
  row += List.filled_by(7, event => "e{event + 1} 3 years after e{event}")
  var clues: List<Text> = ["a in 1950", "a in 1951"]
  clues += row + row + row + ["e7 in 1955"]
  text = telling("a e0 e1 e2 e3 e4 e5 e6 e7", clues) + "\nSo.\n@about e4"
  var terminal = open(text, small, Patience { dating_work: 25_000_000 })
  expect terminal.press("G").text().contains("e4, too tangled to date")
  expect terminal.press("c").text().contains("Conflict 2 of 2")
  _ = terminal.press(escape)
  expect terminal.press("gc").text().contains("Conflict 1 of 2")
}

test "from any screen, c at a tangled event opens a conflict in its own group" (seed: u64) {
  // Event n is in group n % 3. Each group's one conflict is about its first event.
  var rng = random.new(seed), clues = List<Text>()
  for event in 0..3 { clues += ["e{event} in 1950", "e{event} in 1951"] }
  for event in 3..9 {
    clues.push("e{event} after e{event % 3 + 3 * rng.below(event / 3)}")
  }

  // A remark that's set aside links nothing.
  event = rng.below(9)
  clues.push("e{event} after e{(event + 1) % 9}\n@aside No")
  var terminal =
    open(telling("e0 e1 e2 e3 e4 e5 e6 e7 e8", clues), small, Patience { dating_work: 0 })
  place = terminal.app().story.events_as_lived.find(event) else panic("it's listed")
  in_list = "geg{"j".repeat(place)}"
  for keys in ["G", "Gw", "gs", "gsw", in_list[..], "{in_list}w", "Go"] {
    expect terminal.press(keys).text().contains("e{event}, too tangled to date")
    expect terminal.press("c").text().contains("Conflict {event % 3 + 1} of 3")
    _ = terminal.press(escape)
  }
}

test "at a tangled event, c prefers its passage's conflict, and then one that names the event" {
  (last, keys, expected) =
    each(("@about c\n@clue a in 1952", "c", 1), ("@about c", each("c", "wc"), 3))
  text = telling("a b c", [
    "a in 1950", "a in 1951", "b in 1960", "b in 1961", "c 1 year after b", "c 2 years after b",
  ])
  var terminal = open("{text}\nSo.\n{last}", small, Patience { dating_work: 0 })
  expect terminal.press("gjjjjjj").text().contains("▌ ¶7 c, too tangled to date")
  expect terminal.press(keys).text().contains("Conflict {expected} of 3")
}

test "a passage's own conflict comes before one that's only linked to its tangled event" {
  clues: List<Text> = ["b in 1960", "b in 1961", "a in 1950", "c after b\n@clue a in 1951"]
  var terminal = open(telling("a b c", clues), small, Patience { dating_work: 0 })
  expect terminal.press("jjj{each("", "w")}c").text().contains("Conflict 2 of 2")
}
