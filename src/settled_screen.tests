import ./tellings {
  citing, corrected_sample, documented_sample, gazette, interviewed, telling, three_asides,
}
import ./view { escape, prose_after, screen_after, small, tall }

test "s lists a remark that's set aside, with its reason and its passage" {
  expect prose_after("s", corrected_sample(), small)
    .contains("¶13 wedding in 1952 set aside: She corrected this later IDA: June of fifty-two")
  expect prose_after("s\r", corrected_sample(), small)
    == prose_after("jjjjjn", corrected_sample(), small)
  expect prose_after("js{escape}", corrected_sample(), small)
    == prose_after("j", corrected_sample(), small)
}

test "with nothing settled, s isn't offered" { expect screen_after("s") == screen_after("") }

test "s opens at the passage's first settled remark, and w and c follow what's selected" {
  (keys, entry, event, conflict) = each(
    ("js", "¶2 b in 1901", "b, 1960–1961", 1),
    ("jsj", "¶2 a in 1902", "a, 1950–1951", 2),
    ("Gs", "¶1 a in 1900", "a, 1950–1951", 2),
  )
  expect screen_after(keys, three_asides()).contains("▌ {entry}")
  why = screen_after("{keys}w", three_asides())
  expect why.contains("Why this date?") and why.contains(event)
  expect screen_after("{keys}c", three_asides()).contains("Conflict {conflict} of 2")
}

test "s follows an overruled remark with its record, where Enter does nothing" {
  screen = prose_after(each("s", "sj\r"), documented_sample(), small)
  expect screen.contains("¶4 flood in 1947 overruled INTERVIEWER: On a roof?")
  expect screen.contains("hear the cattle. {gazette}")
}

test "s shows just the records that are needed, and w explains the selected one's event" {
  text = citing(["birth in 1929", "school in 1945"])
    + telling("birth school sale", ["school at age 14", "school at age 15"])
    + citing(["sale in 1970"])
  screen = prose_after("s", text, small)
  expect screen.contains(
    "¶1 school at age 14 overruled Hm. Record birth in 1929 Source: Deed Record school in 1945"
  )
  expect screen.contains("1 settled") and not screen.contains(each("¶2", "sale"))
  expect prose_after("sjw", text, small).contains("Support for 1929 Record birth in 1929")
  expect prose_after("e", text, small).contains("sale, 1970 No passage tells of it.")
}

test "five remarks don't outvote a record, and one that's also set aside is just that" {
  (aside, first) = each(("", "overruled"), ("\n@aside A slip", "set aside: A slip"))
  clues = List.filled_by(5, at => "flood in 1947{if at == 0 { aside } else { "" }}")
  screen = prose_after("s", citing(["flood in 1948-1950"]) + telling("flood", clues), tall)
  expect screen.contains("no conflicts · 5 settled") and screen.contains("flood, 1948–1950 ─")
  expect screen.contains("¶1 flood in 1947 {first} Hm.") and screen.count("¶1") == 1
  expect screen.count(each("overruled", "Record")) == if aside.is_empty() { 5 } else { 4 }
}

test "the interview's year overrules a remark that puts an event after it" {
  text = interviewed + telling("trip", ["trip in 1986", "trip after 1979"])
  screen = prose_after(each("s", "sj\r"), text, small)
  expect screen.contains("no conflicts · 1 settled") and screen.contains("trip, 1980–1985")
  expect screen.contains("¶1 trip in 1986 overruled Hm. Interviewed in 1985")
}
