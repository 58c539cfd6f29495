// Splits the events into groups that no clue ties together.
part apart_proof, groups_proof

import graph { UnionFind }
import ./clue {
  Clue, Life, Selection, agree_without, allow_without, are_within, is_possible_without, is_true_of,
}
import ./meaning {
  all_but, every_remark, filled_out, filling_makes_reading, fit_without, is_reading, orders_in,
  records_fit, records_fit_alone, some_reading_allows, some_reading_lacks,
}

// `clues` refer to events by their places in `events`, and `sources` has their original positions.
pub data Group { events: List<Size> = [], clues: List<Clue> = [], sources: List<Size> = [] }

// A group's events are sorted by name, and its clues by what they say. How far a search gets before
// it gives up depends on their order, and it mustn't depend on the order of telling.
// A clue that says nothing is in no group, so that it can't join two or cost a search any steps.
pub fn split(event_names: [Text], clues: [Clue]) -> List<Group> {
  claim every group in result { group.is_part_of(clues, event_names.size) }
  claim every event in 0..event_names.size {
    any group in result { group.events.has(event) }
  }

  claim are_within(clues, event_names.size)

  roots = roots_of(event_names.size, clues)
  var by_root = List.filled(roots.size, Group {}), places = List.filled(roots.size, Size(0))
  by_name = positions(roots.size).sorted_by(event => event_names[event][..])
  proof is_shuffled(by_name, roots.size)
  for done, event in by_name {
    invariant by_root.size == roots.size and places.size == roots.size
    invariant every root, group in by_root {
      group.clues.size == 0 and group.sources.size == 0 and every place, member in group.events {
        by_name[..done].has(member) and roots[member] == root and places[member] == place
      }
    }

    invariant every member in by_name[..done] {
      by_root[roots[member]].events.get(places[member]) == member
    }

    edit events = by_root[roots[event]].events
    places[event] = events.size
    events.push(event)
  }

  spec members = by_root.map(group => group.events)
  prove every event, root in roots { members[root].get(places[event]) == event }
  prove every root, events in members {
    every place, event in events {
      event < roots.size and roots[event] == root and places[event] == place
    }
  }

  renumbered = clues.map(clue => clue.renumbered(places))
  prove are_within(clues, roots.size)
  prove every at, clue in clues {
    clue.is_silent() or is_renumbered(renumbered[at], members[roots[clue.event]], clue)
  }

  by_meaning = positions(clues.size).sorted_by(at => sort_key(renumbered[at]))
  proof is_shuffled(by_meaning, clues.size)
  for done, at in by_meaning {
    invariant every root, group in by_root {
      group.events == members[root]
        and group.clues.size == group.sources.size
        and group.sources.all_distinct(source => source)
        and every place, source in group.sources {
          by_meaning[..done].has(source)
            and not clues[source].is_silent()
            and roots[clues[source].event] == root
            and group.clues[place] == renumbered[source]
        }
    }

    invariant every source in by_meaning[..done] {
      clues[source].is_silent() or by_root[roots[clues[source].event]].sources.has(source)
    }

    if clues[at].is_silent() { continue }
    edit group = by_root[roots[clues[at].event]]
    group.clues.push(renumbered[at])
    group.sources.push(at)
  }

  prove every group in by_root { group.is_part_of(clues, roots.size) }
  prove every event, root in roots { by_root[root].events.has(event) }
  by_root.filter(group => not group.events.is_empty())
}

// Returns an event for each event, which is the same for those that clues tie together.
pub fn roots_of(event_count: Size, clues: [Clue]) -> List<Size> {
  claim result.size == event_count and every root in result { root < event_count }
  claim every clue in clues {
    if result.get(clue.event) is some(root)
        and result.get(clue.anchor else clue.event) is some(other) {
      clue.is_silent() or root == other
    }
  }

  var ties = UnionFind.new()
  for done, clue in clues {
    invariant every tie in clues[..done] {
      tie.is_silent()
        or ties.smallest_in_set(tie.event) == ties.smallest_in_set(tie.anchor else tie.event)
    }

    if not clue.is_silent() and clue.anchor is some(anchor) { _ = ties.union(clue.event, anchor) }
  }

  ties.labels(event_count)
}

fn positions(count: Size) -> List<Size> { List.filled_by(count, at => Size(at)) }

fn sort_key(clue: Clue) -> (Int, Int, Int, Int, Bool, Bool) {
  (
    clue.anchor else -1,
    clue.event,
    clue.gap.first else Int.min_value(),
    clue.gap.last else Int.max_value(),
    not clue.is_record,
    clue.is_cutoff,
  )
}

pub fn Group.sources_of(self, clues: [Size]) -> List<Size> { clues.map(at => @sources[at]) }
