// Why one sweep for each event is enough, if the clues agree. Take any life that they allow, and
// call the distance from an event's year to one end of its range its *slack*. A clue can only hand
// on as much slack as it was given, or more. So if one still has work to do after n sweeps, n
// events already have no more slack than it offers, and the event that it would narrow isn't one.
part of ranges

spec fn slack(span: Span, end: End, year: Int) -> Int? {
  if end is :first { year - try span.first } else { (try span.last) - year }
}

spec fn slacks_in(ranges: [Range], life: Life, end: End) -> [Int?] {
  range_list(0, min(ranges.size, life.years.size))
    .map(event => slack(ranges[event].years, end, life.years[event]))
}

// One direction of a clue. `from` is none for the calendar, and `adds` if that side is open.
spec data Link { from: Int?, to: Int, adds: Int? }

spec fn forward(clue: Clue, life: Life, end: End) -> Link {
  years = year_of(clue.event, life) - year_of(clue.anchor else -1, life)
  Link { from: clue.anchor, to: clue.event, adds: slack(clue.gap, end, years) }
}

spec fn backward(clue: Clue, life: Life, end: End) -> Link {
  anchor = clue.anchor else return Link { from: none, to: clue.event, adds: none }
  years = year_of(clue.event, life) - year_of(anchor, life)
  Link { from: clue.event, to: anchor, adds: slack(clue.gap, opposite(end), years) }
}

spec fn year_of(event: Int, life: Life) -> Int { life.years.get(event) else 0 }

// Returns the slack that a link would give its event, if that's less than it has.
spec fn offer(slacks: [Int?], link: Link) -> Int? {
  if not 0 <= link.to < slacks.size { return none }
  given = if link.from is some(from) { try try slacks.get(from) } else { 0 }
  offered = given + try link.adds
  if slacks[link.to] is some(had) and had <= offered { none } else { offered }
}

spec fn followed(slacks: [Int?], link: Link) -> [Int?] {
  if offer(slacks, link) is some(offered) { slacks.with_item_at(link.to, offered) } else { slacks }
}

spec fn count_within(slacks: [Int?], limit: Int) -> Int {
  slacks.count(had => had is some(years) and years <= limit)
}

spec fn is_past(slacks: [Int?], link: Link, sweeps: Int) -> Bool {
  (link.adds else 0) >= 0
    and if offer(slacks, link) is some(offered) { count_within(slacks, offered) >= sweeps }
}

proof fn following_keeps_up(slacks: [Int?], link: Link, sweeps: Int, other: Link, others: Int) {
  require is_past(slacks, link, sweeps), is_past(slacks, other, others), others <= sweeps + 1
  claim is_past(followed(slacks, link), link, sweeps + 1)
  claim is_past(followed(slacks, link), other, others)

  // The event that's narrowed joins those that have no more slack than it was offered.
  prove if offer(slacks, link) is some(offered) {
    count_within(followed(slacks, link), offered) == count_within(slacks, offered) + 1
  }
}

spec fn is_clue_past(slacks: [Int?], clue: Clue, life: Life, end: End, sweeps: Int) -> Bool {
  is_past(slacks, forward(clue, life, end), sweeps)
    and is_past(slacks, backward(clue, life, end), sweeps)
}

spec fn applied(slacks: [Int?], clue: Clue, life: Life, end: End) -> [Int?] {
  followed(followed(slacks, forward(clue, life, end)), backward(clue, life, end))
}

proof fn applying_keeps_up(
  slacks: [Int?],
  clue: Clue,
  sweeps: Int,
  other: Clue,
  others: Int,
  life: Life,
  end: End,
) {
  require is_clue_past(slacks, clue, life, end, sweeps),
    is_clue_past(slacks, other, life, end, others)
  require others <= sweeps + 1
  claim is_clue_past(applied(slacks, clue, life, end), clue, life, end, sweeps + 1)
  claim is_clue_past(applied(slacks, clue, life, end), other, life, end, others)

  spec there = forward(clue, life, end)
  spec back = backward(clue, life, end)
  spec halfway = followed(slacks, there)

  // Each of the clue's two directions is followed in turn, and neither sets any link back.
  following_keeps_up(slacks, there, sweeps, back, sweeps)
  following_keeps_up(slacks, there, sweeps, forward(other, life, end), others)
  following_keeps_up(slacks, there, sweeps, backward(other, life, end), others)
  following_keeps_up(halfway, back, sweeps, there, sweeps + 1)
  following_keeps_up(halfway, back, sweeps, forward(other, life, end), others)
  following_keeps_up(halfway, back, sweeps, backward(other, life, end), others)
}

// What holds after some whole sweeps, and the first `done` clues of the next.
spec fn is_on_course(ranges: [Range], clues: [Clue], sweeps: Int, done: Int) -> Bool {
  every life: Life {
    if life.years.size == ranges.size and allow(clues, life) {
      include(ranges, life) and every end: End {
        every at, clue in clues {
          is_clue_past(
            slacks_in(ranges, life, end),
            clue,
            life,
            end,
            if at < done { sweeps + 1 } else { sweeps },
          )
        }
      }
    }
  }
}

spec fn is_applied(before: [Range], after: [Range], clue: Clue) -> Bool {
  before.size == after.size and every life: Life {
    if is_true_of(clue, life) and include(before, life) {
      include(after, life) and every end: End {
        slacks_in(after, life, end) == applied(slacks_in(before, life, end), clue, life, end)
      }
    }
  }
}

proof fn stays_on_course(before: [Range], after: [Range], clues: [Clue], sweeps: Int, done: Int) {
  require 0 <= done < clues.size,
    is_applied(before, after, clues[done]),
    is_on_course(before, clues, sweeps, done)
  claim is_on_course(after, clues, sweeps, done + 1)

  prove every life: Life {
    every end: End {
      every at, clue in clues {
        if life.years.size == after.size and allow(clues, life) {
          is_clue_past(
            slacks_in(after, life, end),
            clue,
            life,
            end,
            if at <= done { sweeps + 1 } else { sweeps },
          )
        }
      }
    }
  } by {
    applying_keeps_up(
      slacks_in(before, life, end),
      clues[done],
      sweeps,
      clue,
      if at < done { sweeps + 1 } else { sweeps },
      life,
      end,
    )
  }
}

proof fn nothing_is_left(slacks: [Int?], link: Link) {
  require is_past(slacks, link, slacks.size)
  claim offer(slacks, link) is none
}

proof fn is_settled_in_the_end(ranges: [Range], clues: [Clue], life: Life, clue: Clue) {
  require is_on_course(ranges, clues, ranges.size, 0),
    life.years.size == ranges.size,
    allow(clues, life),
    clues.has(clue)
  claim is_settled(ranges, clue)

  // Neither direction has anything to offer at either end.
  nothing_is_left(slacks_in(ranges, life, :first), forward(clue, life, :first))
  nothing_is_left(slacks_in(ranges, life, :first), backward(clue, life, :first))
  nothing_is_left(slacks_in(ranges, life, :last), forward(clue, life, :last))
  nothing_is_left(slacks_in(ranges, life, :last), backward(clue, life, :last))
}
