import ./budget { Patience }
import ./tellings {
  citing, corrected_sample, interviewed, interviewed_sample, many_guesses, numbered_events, sample,
  telling, thirty_steps,
}
import ./view { open, passages_as_lived, passages_visited, prose_after, screen_after, small, tall }

test "e lists the events as they were lived, and Enter reads one" {
  expect screen_after("e").contains("Leaving school, 1943–1944   Told in 1 passage: ¶7")
  expect passages_visited("ejjj", "\rn") == [3, 4]
}

test "an event that's only mentioned is listed, with its evidence" {
  text = "@event a\n@event war\nHm.\n@clue a in 1950\n@clue a 5 years after war"
  expect screen_after("ek\r", text).contains("▌ war, 1945   No passage tells of it.")
  expect screen_after("ekw", text).contains("Support for 1945")
}

test "the list of events has every side of a date that's too long for a heading" {
  var terminal = open(telling(numbered_events(1), many_guesses(), :numbered), (60, 14))
  expect terminal.press("w").text().contains("…")
  _ = terminal.press("e")
  seen = terminal.read_on("j")
  for guess in 0..45 { expect seen.contains("{1900 + 2 * guess}") }
}

test "events stay undated if no side of their conflict rules out a year" {
  text = telling("move barn", ["barn 2 years after move", "barn 7 years after move"])
  expect screen_after("e", text).contains(each("! 1 conflict", "move, undated", "barn, undated"))
}

test "setting a remark aside ends its conflict, and its passage still tells of its event" {
  expect prose_after("e", corrected_sample(), small).contains(
    each(
      "no conflicts · 1 settled",
      "The flood, 1947 Told",
      "The wedding, 1950 Told in 2 passages: ¶5 ¶13",
      "Meeting Tom, 1943–1950 Told",
    )
  )
}

test "settling the remark that tangles thirty events leaves nothing to search" {
  (record, aside) = each((citing(["e29 in 1979"]), ""), (citing([]), "\n@aside A slip"))
  text = record + telling(numbered_events(30), thirty_steps() + ["e29 in 1989{aside}"], :numbered)
  var terminal = open(text, small, Patience { conflict_steps: 0 })
  expect terminal.press("").text().contains("no conflicts · 1 settled")
  _ = terminal.press("e")
  seen = terminal.read_on("j")
  for event in 0..30 { expect seen.contains("e{event}, {1950 + event}   Told") }
}

test "the interview's year can be the file's last line" {
  text = telling("shop trip farm", ["shop in 1980s", "trip after 1984", "farm before 1940"])
    + "{each("", "\n")}{interviewed}"
  expect prose_after("e", text, small)
    .contains(each("shop, 1980–1985 Told", "trip, 1985 Told", "farm, up to 1939 Told"))
  expect prose_after("Gw", text, small).contains("Support for up to 1939 ¶3 farm before 1940 Hm. ╰")
  expect passages_as_lived(text) == [3, 1, 2]
}

test "the interview's year changes no other date in the sample, and the fiddle is still undated" {
  text = interviewed_sample()
  expect prose_after("e", text, tall)
    == prose_after("e", sample, tall).replace("1978 onward", "1978–1985")
  expect prose_after("c", text, tall) == prose_after("c", sample, tall)
  expect screen_after("u", text).contains(
    each("! 1 conflict", "▌ ¶8 The lost fiddle, undated", "¶8   The lost fiddle, undated")
  )
  expect prose_after("uw", text, tall) == prose_after("uw", sample, tall)
}

test "events that could be in any year up to the interview's are undated" {
  text = interviewed
    + telling("trip move wedding", ["trip in 1960", "trip after 1969", "move after wedding"])
  expect prose_after("e", text, small).contains(
    each("! 1 conflict", "trip, 1960 or 1970–1985 (disputed)", "move, undated", "wedding, undated")
  )
  expect prose_after("c", text, small)
    .contains("─ ¶1 trip in 1960 ! conflict 1 Hm. ¶2 trip after 1969 ! conflict 1 Hm. ╰")
  expect screen_after("u", text).contains("▌ ¶3 move, undated")
}
