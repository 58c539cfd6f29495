// Splits the events into groups that no clue ties together.
import graph { UnionFind }
import ./clue { Clue }

// `clues` refer to events by their places in `events`, and `sources` has their original positions.
pub data Group { events: List<Size> = [], clues: List<Clue> = [], sources: List<Size> = [] }

// A group's events are sorted by name, and its clues by what they say. How far a search gets before
// it gives up depends on their order, and it mustn't depend on the order of telling.
pub fn split(event_names: [Text], clues: [Clue]) -> List<Group> {
  roots = roots_of(event_names.size, clues)
  var by_root = List.filled(roots.size, Group {}), places = List.filled(roots.size, Size(0))
  for event in positions(roots.size).sorted_by(event => event_names[event][..]) {
    edit events = by_root[roots[event]].events
    places[event] = events.size
    events.push(event)
  }

  renumbered = clues.map(clue => clue.renumbered(places))
  for at in positions(clues.size).sorted_by(at => sort_key(renumbered[at])) {
    edit group = by_root[roots[clues[at].event]]
    group.clues.push(renumbered[at])
    group.sources.push(at)
  }

  by_root.retain(group => not group.events.is_empty())
  by_root
}

// Returns an event for each event, which is the same for those that clues tie together.
fn roots_of(event_count: Size, clues: [Clue]) -> List<Size> {
  var ties = UnionFind.new()
  for clue in clues {
    if clue.anchor is some(anchor) { _ = ties.union(clue.event, anchor) }
  }

  ties.labels(event_count)
}

fn positions(count: Size) -> List<Size> { List.filled_by(count, at => Size(at)) }

fn sort_key(clue: Clue) -> (Int, Int, Int, Int) {
  (
    clue.anchor else -1,
    clue.event,
    clue.gap.first else Int.min_value(),
    clue.gap.last else Int.max_value(),
  )
}

pub fn Group.sources_of(self, clues: [Size]) -> List<Size> { clues.map(at => @sources[at]) }
