import ./tellings {
  citing, corrected_sample, documented_sample, gazette, interviewed, interviewed_sample, sample,
  telling,
}
import ./view {
  escape, open, passages_as_lived, passages_visited, prose, prose_after, screen_after, small,
  speech_in, tall,
}

test "w shows the chain of remarks behind a date, and Enter goes to one" {
  screen = screen_after("jjw")
  expect screen.contains("Support for 1958–1960") and screen.contains("eight, ten years by then")
  expect screen.contains("¶2 strike in 1968") and screen.contains("Summer of sixty-eight")
  expect passages_visited("jjw", "j\rj") == [3, 2, 3]
  expect screen_after("jjwj{escape}") == screen_after("jj")
}

test "each side of a disputed date has its own support" {
  screen = screen_after("jjjw")
  expect screen.contains("Support for 1947") and screen.contains("Support for 1949")
}

test "an undated event still shows the remarks that name it" {
  expect screen_after("uw").contains("No clue names it.")
  expect screen_after("w", "@event a\n@event b\nHm.\n@clue a before b").contains("¶1 a before b")
}

test "an event whose sides allow every year between them is disputed, and has no bar" {
  text = telling("wedding move barn", [
    "wedding in 1950",
    "move before wedding",
    "move after wedding",
    "barn 2 years after move",
  ])
  screen = screen_after("u", text)
  expect screen.contains("▌ ¶2 move, any year (disputed)")
  expect screen.contains("¶4 barn, any year (disputed)")
  expect screen.contains("¶4  barn, any year (disputed)") and not screen.contains("▒")
  expect screen_after("e", text).count("any year (disputed)") == 2
  expect passages_as_lived(text) == [1, 2, 3, 4]

  why = prose(screen_after("uw", text))
  expect why.contains("move, any year (disputed) Memories disagree")
  expect why.contains("Support for up to 1950 ¶2 move before wedding ! conflict 1 Hm. ¶1 wedding")
  expect why.contains("Support for 1950 onward ¶3 move after wedding ! conflict 1 Hm. ¶1 wedding")
}

test "an event is disputed though only one side rules out a year" {
  (wedding, side) = each(("after 1950", "1951 onward ¶3"), ("before 1950", "up to 1949 ¶2"))
  text = telling("wedding move", ["wedding {wedding}", "move before wedding", "move after wedding"])
  why = prose(screen_after("uw", text))
  expect why.contains("move, any year (disputed) Memories disagree")
  expect why.contains("Support for {side}") and why.count("Support for") == 1
}

test "w ends with the settled remarks that name the event, or one that its support names" {
  // These are meeting Tom, and the wedding.
  why = prose_after(each("egjjw", "egjjjjw"), corrected_sample(), tall)
  (counted, rest) = why.cut_text("Not counted ")
  expect rest is some(ending)
    and ending.starts_with("¶13 wedding in 1952 set aside: She corrected this later IDA: June")
    and ending.count("¶") == 1
  expect not counted.contains("¶13")

  strike = prose_after("jw", corrected_sample(), tall)
  expect strike.contains("The strike, 1968") and not strike.contains("Not counted")
}

test "w shows a record alone as support, and the remark that it overrules as not counted" {
  why = prose_after("jjjw", documented_sample(), small)
  expect why.contains("Support for 1949 {gazette} Other remarks that name it ¶5 wedding")
  expect why.contains("Not counted ¶4 flood in 1947 overruled INTERVIEWER:") and why.count("¶") == 2
}

test "Enter on a record does nothing, and none of it looks like speech" {
  var terminal = open(documented_sample(), small)
  before = terminal.press("jjjw")
  expect terminal.press("\r").text() == before.text()
    and not before.text().contains("go to passage")
  speech = speech_in(before)
  expect speech.any(piece => piece.contains("On a roof?"))
  expect not speech.any(piece => piece.contains("1949"))
}

test "a record can overrule a remark about order, and date nothing" {
  text = citing(["move after wedding"]) + telling("move wedding", ["move before wedding"])
  expect prose_after("e", text, small)
    .contains(each("no conflicts · 1 settled", "move, undated", "wedding, undated"))
  expect prose_after("w", text, small)
    .contains("Record move after wedding Source: Deed Not counted ¶1")
}

test "the interview's year ends an open range, and is in just the support that needs it" {
  text = interviewed_sample()
  chart = screen_after("Gk", text)
  expect chart.contains("Going back, 1978–1985") and not chart.contains("▶")
  expect screen_after("Gk").contains("▶")

  expect prose_after("Gkw", text, small).contains(
    each(
      "Support for 1978–1985 ¶17 back at least 10 years after strike",
      "what Mother sang. ¶2 strike in 1968",
      "for a week. Interviewed in 1985",
    )
  )
  strike = prose_after("jw", text, tall)
  expect strike == prose_after("jw", sample, tall) and strike.contains("Support for 1968 ¶2")
}

test "Enter on the interview's year does nothing, and it doesn't look like speech" {
  var terminal = open(interviewed_sample(), small)
  before = terminal.press("GkwG")
  expect before.text().contains("▌ Interviewed in 1985")
  expect terminal.press("\r").text() == before.text()
    and not before.text().contains("go to passage")
  speech = speech_in(before)
  expect not speech.any(piece => piece.contains("1985"))
}

test "sides that allow every year up to the interview's give no date, but are still disputed" {
  text = interviewed + telling("move barn", ["barn 2 years after move", "barn 2 years before move"])
  screen = screen_after("u", text)
  expect screen.contains("▌ ¶2 barn, any year (disputed)") and not screen.contains("▒")
  why = prose_after("w", text, small)
  expect why.contains(
    "Support for up to 1983 ¶2 barn 2 years before move ! conflict 1 Hm. Interviewed"
  )
  expect why.count("Support for") == 1
}

test "a plan that's overruled still gets years from an event that's counted from it" {
  text = interviewed + telling("trip home", ["trip in 1990", "home 2 years after trip"])
  expect prose_after("e", text, small).contains(
    each("no conflicts · 1 settled", "trip, up to 1983 Told in 1 passage: ¶1 home, undated")
  )
  expect prose_after("w", text, small).contains(
    "Support for up to 1983 ¶2 home 2 years after trip Hm. Interviewed in 1985 "
      + "Not counted ¶1 trip in 1990 overruled Hm."
  )
}
