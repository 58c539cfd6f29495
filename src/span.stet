// A run of whole years, which is either a range of dates or a gap between two events.

// Both ends are included. An end that's none is open.
pub data Span { first: Int? = none, last: Int? = none }

pub fn Span.between(first: Int, last: Int) -> Span { Span { first, last } }

pub fn Span.exactly(year: Int) -> Span { Span.between(year, year) }

pub spec fn Span.has(self, year: Int) -> Bool {
  (if @first is some(first) { first <= year }) and (if @last is some(last) { year <= last })
}

pub fn Span.is_unbounded(self) -> Bool { @first is none and @last is none }

pub fn Span.is_one_year(self) -> Bool { @first is not none and @first == @last }

pub fn Span.is_empty(self) -> Bool {
  @first is some(first) and @last is some(last) and first > last
}

// Returns the years that are `gap` away from one of these.
pub fn Span.plus(self, gap: Span) -> Span {
  Span { first: add_ends(@first, gap.first), last: add_ends(@last, gap.last) }
}

fn add_ends(a: Int?, b: Int?) -> Int? { (try a) + (try b) }

// Returns the same gap, measured from its other end.
pub fn Span.negated(self) -> Span {
  Span { first: @last.map(last => -last), last: @first.map(first => -first) }
}

pub fn Span.starts_after(self, other: Span) -> Bool {
  first = @first else return false
  first > (other.first else return true)
}

pub fn Span.ends_before(self, other: Span) -> Bool {
  last = @last else return false
  last < (other.last else return true)
}

pub fn Span.covers(self, other: Span) -> Bool {
  not @starts_after(other) and not @ends_before(other)
}

pub type End = first | last

pub fn Span.at(self, end: End) -> Int? {
  if end is :first { @first } else { @last }
}

// Whether one end of the span lets this year through.
pub spec fn Span.admits(self, end: End, year: Int) -> Bool {
  if @at(end) is some(limit) {
    if end is :first { limit <= year } else { year <= limit }
  }
}

// Returns the years of this span that are past one end of `other`, if there are any.
pub fn Span.beyond(self, other: Span, end: End) -> Span? {
  claim every year: Int {
    (result is some(years) and years.has(year)) == (@has(year) and not other.admits(end, year))
  }

  outside = match end {
    :first => Span { last: (try other.first) - 1 }
    :last => Span { first: (try other.last) + 1 }
  }

  first = if outside.starts_after(self) { outside.first } else { @first }
  last = if outside.ends_before(self) { outside.last } else { @last }
  years = Span { first, last }
  if years.is_empty() { none } else { years }
}

pub spec fn any_has(spans: [Span], year: Int) -> Bool {
  any span in spans { span.has(year) }
}

// Returns the same years in as few spans as possible, earliest first.
pub fn merged(take spans: List<Span>) -> List<Span> {
  claim every year: Int { any_has(result, year) == any_has(old spans, year) }

  spans.sort_with((a, b) => b.starts_after(a))
  var joined = List<Span>()
  for at, span in spans {
    invariant every year: Int { any_has(joined, year) == any_has(spans[..at], year) }
    invariant if joined.last() is some(previous) {
      every later in spans[at..] { not previous.starts_after(later) }
    }

    if edit joined.last() is some(previous) and not previous.leaves_gap_before(span) {
      if previous.ends_before(span) { previous.last = span.last }
    } else {
      joined.push(span)
    }
  }

  joined
}

fn Span.leaves_gap_before(self, later: Span) -> Bool {
  @last is some(last) and later.first is some(first) and last + 1 < first
}

expect Span { first: 1 }.beyond(Span.exactly(5), :first) == Span.between(1, 4)
expect Span { last: 5 }.beyond(Span.exactly(5), :last) is none

expect merged([Span { first: 5 }, Span.exactly(3), Span.exactly(7), Span { last: 2 }])
  == [Span { last: 3 }, Span { first: 5 }]

expect Span.between(1950, 1952).plus(Span { first: 3 }) == Span { first: 1953 }
expect Span { first: 3 }.negated() == Span { last: -3 }
expect Span { last: 1952 }.covers(Span.exactly(1952))
expect not Span.exactly(1952).covers(Span { last: 1952 })
