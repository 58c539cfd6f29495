import ./budget { Patience }
import ./tellings {
  citing, interviewed, long_way_round, numbered_events, telling, thirty_steps, too_late,
  two_quarrels,
}
import ./view { open, passages_visited, prose, prose_after, screen_after, small }

test "c shows conflicting memories together, with their passages" {
  screen = screen_after("c")
  expect screen.contains("Remarks in ¶4, ¶5, ¶13 can't all be right: they miss by 2 years.")
  expect screen.contains(
    each("That was forty-seven", "three years after the flood", "June of fifty-two")
  )
  expect passages_visited("c", "G\r") == [1, 13]
}

test "a conflict says what's wrong, however many passages it has" {
  var terminal =
    open(telling(numbered_events(44), long_way_round(), :numbered), each(small, (60, 14)))
  words = prose(terminal.press("c").text())
  expect words.contains("Remarks in 45 passages can't all be right: they miss by 1 year.")
}

const mark = "the rest agree without this"

test "the one remark that would end a conflict is named and marked, whichever is selected" {
  text = telling("flood", ["flood in 1950", "flood in 1949-1951", "flood in 1960"])
  screen = prose_after(each("c", "cj", "cjj"), text, small)
  expect screen.contains("The rest agree without one remark in ¶3. flood, 1950 or 1960 (disputed)")
  expect screen.contains("¶3 flood in 1960 ! conflict 1 {mark}") and screen.count(mark) == 1
}

test "no remark is named if any would do, or if none would" {
  clues: List<Text> = ["flood in 1950", "flood in 1952", "flood in 1954"]
  screen = prose_after("c", telling("flood", clues[..each(2, 3)]), small)
  expect screen.contains("can't both be right") and not screen.contains("rest agree")
}

test "each of several leads is named and marked, and each conflict has its own" {
  text = telling("move barn flood", [
    "move in 1950",
    "move in 1950",
    "barn 2 years after move",
    "barn in 1960",
    "flood before barn",
    "flood after barn",
    "barn after flood",
  ])
  screen = prose_after(each("c", "cnn"), text, small)
  expect screen.contains("The rest agree without one remark in ¶3 or ¶4.")
  expect screen.contains("¶3 barn 2 years after move ! conflict 1 {mark}")
  expect screen.contains("¶4 barn in 1960 ! conflict 1 {mark}") and screen.count(mark) == 2
  expect prose_after(each("cn", "cp"), text, small)
    .contains("The rest agree without one remark in ¶6.")
  expect not prose_after("jjw", text, small).contains(mark)
}

test "the leads' passages are each named once, and counted if there are more than six" {
  (links, named) = each((5, "¶3 or ¶4 or ¶5 or ¶6 or ¶7 or ¶8"), (6, "7 passages"))
  var clues: List<Text> = ["e0 in 1900", "e0 in 1900"]
  clues += List.filled_by(links, event => "e{event + 1} 1 year after e{event}")
  clues.push("e9 1 year after e{links}\n@clue e9 in 1950")
  screen = prose_after("cG", telling(numbered_events(10), clues, :numbered), small)
  expect screen.contains("is in 2 such sets. The rest agree without one remark in {named}.")
}

test "a lead's mark is in one piece, however long the remark is" {
  name = "x".repeat(each(1..80))
  var terminal = open(telling(name, [1950, 1950, 1960].map(year => "{name} in {year}")), small)
  expect terminal.press("cG").text().count(mark) == 1
}

test "a record is never a lead, though the rest would agree without it" {
  text = citing(["a in 1949"]) + telling("a b", ["b in 1950", "b in 1950", "b 3 years after a"])
  screen = prose_after("c", text, small)
  expect screen.contains("The rest agree without one remark in ¶3.") and screen.count(mark) == 1
}

// test/large.py tries these tangles with the program's full patience.
const hasty = Patience { conflict_steps: 10_000 }

test "one remark that tangles thirty events is named, though the search gives up" {
  var terminal =
    open(telling(numbered_events(30), thirty_steps() + ["e29 in 1989"], :numbered), small, hasty)
  first = prose(terminal.press("c").text())
  expect first.contains("too tangled to finish") and first.contains("they miss by 10 years.")
  expect first.contains("The rest agree without one remark in ¶87.") and not first.contains(mark)
  last = prose(terminal.press("G").text())
  expect last.contains("such sets. The rest agree without one remark in ¶87.")
  expect last.contains("¶87 e29 in 1989 ! conflict 1 {mark}") and last.count(mark) == 1
}

const no_lead = "Leaving out one remark isn't enough."

test "a tangle that no one remark would end says so, and a conflict in another group doesn't" {
  guesses = [1950, 1952, 1954].map(year => "e30 in {year}")
  clues = thirty_steps() + ["e29 in 1989", "e5 in 1900"] + guesses
  var terminal = open(telling(numbered_events(31), clues, :numbered), small, hasty)
  tangle = prose(terminal.press("c").text())
  expect tangle.contains(no_lead) and not tangle.contains("rest agree")
  other = prose(terminal.press("p").text())
  expect other.contains("¶89 e30 in 1950") and not other.contains(no_lead)
}

test "one remark is never said not to be enough if it is, wherever the search gives up" {
  clues: List<Text> = ["flood in 1960", "flood in 1950", "flood in 1950"]
  var terminal =
    open(telling("flood", clues[..each(2, 3)]), small, Patience { conflict_steps: each(0..20) })
  expect not terminal.press("c").text().contains(no_lead)
}

test "two conflicts that share only a record each list it last, and name no lead" {
  text = two_quarrels(1948)
  (keys, listed) = each(
    ("c", "¶1 wedding 3 years after flood ! conflict 1 Hm. ¶2 wedding in 1950 ! conflict 1 Hm."),
    ("cnG\r", "¶3 move 1 year after flood ! conflict 2 Hm. ¶4 move in 1948 ! conflict 2 Hm."),
  )
  screen = prose_after(keys, text, small)
  expect screen.contains("{listed} Record flood in 1949 Source: Deed")
  expect screen.contains("can't both be right: they miss by 2 years. That rests on 1 record.")
  expect screen.contains("! 2 conflicts") and not screen.contains(each("settled", "rest agree"))
  expect prose_after("e", text, small).contains(
    each("flood, 1949 No", "wedding, 1950 or 1952 (disputed)", "move, 1948 or 1950 (disputed)")
  )
}

test "they're still two if their remarks also clash among themselves" {
  text = two_quarrels(1955)
  (keys, listed) = each(
    ("c", "¶1 wedding 3 years after flood ! conflict 1 Hm. ¶2 wedding in 1950 ! conflict 1 Hm."),
    ("cn", "¶3 move 1 year after flood ! conflict 2 Hm. ¶4 move in 1955 ! conflict 2 Hm."),
  )
  screen = prose_after(keys, text, small)
  expect screen.contains(each("! 2 conflicts", "─ {listed} Record flood in 1949 Source: Deed"))
  expect prose_after("e", text, small).contains(
    each("flood, 1949 No", "wedding, 1950 or 1952 (disputed)", "move, 1950 or 1955 (disputed)")
  )
}

test "a record that's in several of a conflict's sets is listed once" {
  text = citing(["a in 1949"]) + telling("a b", ["b in 1950", "b in 1951", "b 3 years after a"])
  screen = prose_after("cG", text, small)
  expect screen.contains("Conflict 1 of 1") and screen.count("Record a in 1949") == 1
  expect screen.contains("The selected record is in 2 such sets. a, 1949 ─")
}

test "a record clears a remark that every reading keeps" {
  told =
    telling("flood wedding", ["flood in 1949", "wedding 3 years after flood", "wedding in 1940"])
  expect prose_after("c", told, small).contains("Remarks in ¶1, ¶2, ¶3 can't all be right")

  text = citing(["flood in 1948-1950"]) + told
  screen = prose_after("c", text, small)
  expect screen.contains("Conflict 1 of 1") and not screen.contains(each("¶1", "rest agree"))
  expect screen.contains(
    "¶2 wedding 3 years after flood ! conflict 1 Hm. ¶3 wedding in 1940 ! conflict 1 Hm. "
      + "Record flood in 1948-1950"
  )
  expect prose_after("w", text, small).contains("Support for 1949 ¶1 flood in 1949 Hm.")
  expect prose_after("", text, small).count("! conflict 1") == 2
  expect prose_after("e", text, small)
    .contains(each("flood, 1949 Told", "wedding, 1940 or 1952 (disputed)"))
}

test "a conflict lists the interview's year once, however many events it puts later" {
  screen = prose_after(each("cG", "cG\r"), too_late(), small)
  expect screen.contains(
    "Remarks in ¶1, ¶3 can't both be right: they miss by 2 years. That rests on the interview's year. "
      + "The selected record is in 2 such sets. The rest agree without one remark in ¶1."
  )
  expect screen.contains("¶3 sale 3 years after shop ! conflict 1 Hm. Interviewed in 1985 ╰")
}

test "a conflict can rest on a record and the interview's year" {
  text = interviewed
    + citing(["sale 1 year after trip", "move after sale"])
    + telling("shop trip sale move", ["shop in 1984", "trip 1 year after shop"])
  expect prose_after("c", text, small).contains(
    each(
      "they miss by 1 year. That rests on 1 record and the interview's year. shop,",
      "Hm. Record sale 1 year after trip Source: Deed Interviewed in 1985 ╰",
    )
  )
}
