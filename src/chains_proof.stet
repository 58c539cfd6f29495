// The terms for claiming that a chain of clues is enough.
part of chains

// Whether the chosen clues keep an event within these years.
pub spec fn pin_down(chosen: [Size], clues: [Clue], event: Int, years: Span) -> Bool {
  every life: Life {
    if 0 <= event < life.years.size and are_true_of(chosen, clues, life) {
      years.has(life.years[event])
    }
  }
}

pub spec fn hold_end(chosen: [Size], clues: [Clue], event: Int, years: Span, end: End) -> Bool {
  every life: Life {
    if are_true_of(chosen, clues, life) { is_admitted(event, life, years, end) }
  }
}

spec fn is_admitted(event: Int, life: Life, years: Span, end: End) -> Bool {
  if life.years.get(event) is some(year) { years.admits(end, year) }
}

spec fn are_sound(detours: Detours, found: [Range], clues: [Clue], end: End) -> Bool {
  every event, at in detours { at < clues.size and gives(found, clues[at], event, end) }
}

spec fn all_give(steps: [(Size, Size)], found: [Range], clues: [Clue], end: End) -> Bool {
  every step in steps {
    step.1 < clues.size and gives(found, clues[step.1], step.0, end)
  }
}
