// What it means for a group to stand for some of an interview's events.
part of groups

// Whether `own` says of places in `events` just what `clue` says of the events themselves.
pub spec fn is_renumbered(own: Clue, events: [Size], clue: Clue) -> Bool {
  own.gap == clue.gap
    and own.is_record == clue.is_record
    and events.get(own.event) == clue.event
    and match own.anchor {
      some(place) => place < events.size and clue.anchor == events[place]
      none => clue.anchor is none
    }
}

// Whether `own` are just the clues that say anything of the group's events, each once.
pub spec fn Group.has_share(self, own: [Clue], clues: [Clue], event_count: Int) -> Bool {
  @events.all_distinct(event => event)
    and @sources.all_distinct(source => source)
    and own.size == @sources.size
    and are_within(own, @events.size)
    and are_within(clues, event_count)
    and (every event in @events { event < event_count })
    and (every at, source in @sources {
      source < clues.size and is_renumbered(own[at], @events, clues[source])
    })
    and every at, clue in clues {
      if @events.has(clue.event) or @events.has(clue.anchor else clue.event) {
        clue.is_silent() or @sources.has(at)
      }
    }
}

pub spec fn Group.is_part_of(self, clues: [Clue], event_count: Int) -> Bool {
  @has_share(@clues, clues, event_count)
}

proof fn is_shuffled(order: [Size], count: Int) {
  require order.size == count, order.all_distinct(at => at), every at in order { at < count }
  claim every at in 0..count { order.has(at) }

  pigeonhole_in_range(order, at => at, 0, count)
}
