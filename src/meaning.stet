// What the clues allow when some of them conflict, said without reference to any search.
import ./clue {
  Clue, Life, Selection, agree_without, allow_without, are_true_of, is_possible_without, is_true_of,
}

pub spec fn orders_in(clues: [Clue]) -> [Clue] { clues.map(clue => clue.as_order()) }

// Whether the rest of the clues add up in years, and put no event before itself.
pub spec fn fit_without(clues: [Clue], left_out: [Int], event_count: Int) -> Bool {
  agree_without(clues, left_out, event_count)
    and agree_without(orders_in(clues), left_out, event_count)
}

pub spec fn records_hold(clues: [Clue], life: Life) -> Bool {
  every clue in clues { not clue.is_record or is_true_of(clue, life) }
}

pub spec fn records_agree(clues: [Clue], event_count: Int) -> Bool {
  any life: Life { life.years.size == event_count and records_hold(clues, life) }
}

pub spec fn records_fit(clues: [Clue], event_count: Int) -> Bool {
  records_agree(clues, event_count) and records_agree(orders_in(clues), event_count)
}

pub spec fn records_allow(clues: [Clue], event_count: Int, event: Int, year: Int) -> Bool {
  any life: Life {
    life.years.size == event_count and records_hold(clues, life) and life.years.get(event) == year
  }
}

pub spec fn agrees_with_records(clue: Clue, clues: [Clue], event_count: Int) -> Bool {
  any life: Life {
    life.years.size == event_count and records_hold(clues, life) and is_true_of(clue, life)
  }
}

// Whether a clue could be right, given the records alone.
pub spec fn fits_records(clue: Clue, clues: [Clue], event_count: Int) -> Bool {
  agrees_with_records(clue, clues, event_count)
    and agrees_with_records(clue.as_order(), orders_in(clues), event_count)
}

// Whether these are all records, and the remark can't be true if they are.
pub spec fn refute(records: [Size], remark: Size, clues: [Clue], event_count: Int) -> Bool {
  (every at in records { at < clues.size and clues[at].is_record })
    and remark < clues.size
    and every life: Life {
      not (life.years.size == event_count
        and are_true_of(records, clues, life)
        and is_true_of(clues[remark], life))
    }
}

pub spec fn overrule(records: [Size], remark: Size, clues: [Clue], event_count: Int) -> Bool {
  refute(records, remark, clues, event_count)
    or refute(records, remark, orders_in(clues), event_count)
}

pub spec fn keeps_records(left_out: [Int], clues: [Clue]) -> Bool {
  every at, clue in clues { not (clue.is_record and left_out.has(at)) }
}

// A reading keeps every record, and remarks that fit with them, until no other can be added.
pub spec fn is_reading(left_out: [Int], clues: [Clue], event_count: Int) -> Bool {
  keeps_records(left_out, clues)
    and fit_without(clues, left_out, event_count)
    and every clue in left_out { not fit_without(clues, all_but(left_out, clue), event_count) }
}

pub spec fn all_but(positions: [Int], unwanted: Int) -> [Int] {
  claim every at in positions { result.has(at) == (at != unwanted) }
  claim every at in result { positions.has(at) }
  claim if positions.has(unwanted) { result.size < positions.size }

  positions.filter(at => at != unwanted)
}

pub spec fn some_reading_allows(clues: [Clue], event_count: Int, event: Int, year: Int) -> Bool {
  any reading: Selection {
    is_reading(reading.left_out, clues, event_count)
      and is_possible_without(clues, reading.left_out, event_count, event, year)
  }
}

pub spec fn some_reading_lacks(clues: [Clue], event_count: Int, clue: Int) -> Bool {
  any reading: Selection {
    is_reading(reading.left_out, clues, event_count) and reading.left_out.has(clue)
  }
}

// Whether the clues at these positions can't all be true.
pub spec fn are_at_odds(members: [Size], clues: [Clue], event_count: Int) -> Bool {
  (every at in members { at < clues.size }) and every life: Life {
    not (life.years.size == event_count and are_true_of(members, clues, life))
  }
}

pub spec fn others_are_true(among: [Size], spared: Int, clues: [Clue], life: Life) -> Bool {
  every at in among {
    if at != spared and clues.get(at) is some(clue) { is_true_of(clue, life) }
  }
}

pub spec fn others_agree(among: [Size], spared: Int, clues: [Clue], event_count: Int) -> Bool {
  any life: Life {
    life.years.size == event_count and others_are_true(among, spared, clues, life)
  }
}

// Whether the rest of `among` add up in years, and put no event before itself, without this clue.
pub spec fn is_lead(clue: Int, among: [Size], clues: [Clue], event_count: Int) -> Bool {
  others_agree(among, clue, clues, event_count)
    and others_agree(among, clue, orders_in(clues), event_count)
}

pub proof fn lead_among_fewer(
  lead: Int,
  fewer: [Size],
  among: [Size],
  clues: [Clue],
  event_count: Int,
) {
  require is_lead(lead, among, clues, event_count), every at in fewer { among.has(at) }
  claim is_lead(lead, fewer, clues, event_count)
}

pub spec fn every_remark(clues: [Clue]) -> [Int] {
  claim every at, clue in clues { result.has(at) != clue.is_record }

  range_list(0, clues.size).filter(at => not clues[at].is_record)
}

pub proof fn records_fit_alone(clues: [Clue], remarks: [Int], event_count: Int) {
  require every at, clue in clues { remarks.has(at) != clue.is_record }
  claim fit_without(clues, remarks, event_count) == records_fit(clues, event_count)
}

// Takes clues back for as long as they fit.
pub spec fn filled_out(left_out: [Int], clues: [Clue], event_count: Int) -> [Int] {
  decreases left_out.size

  at = left_out.find_where(clue => fit_without(clues, all_but(left_out, clue), event_count))
    else return left_out
  filled_out(all_but(left_out, left_out[at]), clues, event_count)
}

pub proof fn filling_makes_reading(left_out: [Int], clues: [Clue], event_count: Int) {
  require keeps_records(left_out, clues), fit_without(clues, left_out, event_count)
  decreases left_out.size
  claim is_reading(filled_out(left_out, clues, event_count), clues, event_count)
  claim every clue in filled_out(left_out, clues, event_count) { left_out.has(clue) }

  if left_out.find_where(clue => fit_without(clues, all_but(left_out, clue), event_count))
      is some(at) {
    filling_makes_reading(all_but(left_out, left_out[at]), clues, event_count)
  }
}
