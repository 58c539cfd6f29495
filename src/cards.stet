// A scrolling column of cards, one of which is selected. A card that's taller than the column is
// scrolled through before the selection moves on, so that all of a long passage can be read.
import extra/term_ui as ui
import extra/tui { Frame, Run }
import ./wording { agreed, run }

pub type Row = List<Run>

pub type Move = step(Int) | pick(Size)

// How many rows of a tall card are still below the bottom, once it has been scrolled. They're
// counted from that end since its heading can change. Any other card is shown from its start.
pub data Scroll { card: Size = 0, rows_left: Size? = none }

const gutter = 2
const to_the_end = 1 << 48

// Draws the cards, and returns the move that the reader asks for, if any. `card` is given a
// position and a width.
pub fn show(
  count: Size,
  selected: Size,
  edit scroll: Scroll,
  card: fn(Size, Size) -> List<Row>,
) -> Move? {
  var move: Move? = none
  ui.with_size((columns, rows) => {
    rows_left = if scroll.card == selected { scroll.rows_left } else { none }
    width = max(columns - gutter, 1)
    layout = lay_out(count, selected, rows_left, rows, at => card(at, width))
    ui.canvas((edit frame) => layout.draw(edit frame))
    ui.on_event(event => {
      request = layout.request_for(event) else return false
      (move, scroll) = (request.move, Scroll { card: selected })
      if request.scroll > 0 { scroll.rows_left = layout.max_scroll - request.scroll }
      if request.card_above is some(above) and card(above, width).size > rows {
        scroll = Scroll { card: above, rows_left: 0 }
      }

      true
    })
  })

  move
}

// The mark ends the last row if all of it fits there, and otherwise starts a new one.
pub fn add_mark(edit rows: List<Row>, mark: Run, width: Size) {
  ending: Row = [run("  "), mark]
  if tui.wrap(rows[rows.size - 1] + ending, width).size == 1 {
    rows[rows.size - 1] += ending
  } else {
    rows += tui.wrap([mark], width)
  }
}

// Returns the card that's selected after a move.
pub fn Move.from(self, selected: Size, count: Size) -> Size {
  match self {
    :step(cards) => (selected + cards).clamp(0, count - 1)
    :pick(card) => card
  }
}

data Line { card: Size?, runs: Row = [] }

data Layout { lines: List<Line>, count: Size, selected: Size, scroll: Size, max_scroll: Size }

// Centers the selected card, and fills the rest of the height with its neighbors.
fn lay_out(
  count: Size,
  selected: Size,
  rows_left: Size?,
  height: Size,
  card: fn(Size) -> List<Row>,
) -> Layout {
  own = lines_of(selected, card(selected))
  spare = max(height - own.size, 0)
  var above = List<Line>(), below = List<Line>()
  for at in reverse 0..selected {
    if above.size >= spare { break }
    above = lines_of(at, card(at)) + [Line { card: none }] + above
  }

  for at in selected + 1..count {
    if below.size >= spare { break }
    below.push(Line { card: none })
    below.append(lines_of(at, card(at)))
  }

  max_scroll = max(own.size - height, 0)
  scroll = max(max_scroll - (rows_left else max_scroll), 0)
  lines = above.last_items(max(spare / 2, spare - below.size)) + own[scroll..] + below
  Layout { lines: lines.first_items(height), count, selected, scroll, max_scroll }
}

fn lines_of(card: Size, rows: [Row]) -> List<Line> { rows.map(runs => Line { card, runs }) }

fn Layout.draw(self, edit frame: Frame) {
  for row, line in @lines {
    if line.card == @selected { frame.put(0, row, "▌", agreed) }
    frame.put_row(gutter, row, line.runs)
  }

  if @scroll > 0 { frame.put(0, 0, "↑", agreed) }
  if @scroll < @max_scroll { frame.put(0, frame.rows - 1, "↓", agreed) }
}

// `card_above` is the one that the reader is scrolling up into, and so comes to at its end.
data Request { scroll: Size = 0, move: Move? = none, card_above: Size? = none }

fn Layout.request_for(self, event: tui.Event) -> Request? {
  page_rows = max(@lines.size - 1, 1)

  // A page goes only as far as the furthest card in sight, so that none is skipped.
  in_sight = @lines.filter_map(line => line.card)
  (first, last) = (in_sight.first() else @selected, in_sight.last() else @selected)
  match event {
    :key(:down | :char('j'), :plain) => @down(1, :step(1))
    :key(:up | :char('k'), :plain) => @up(1, :step(-1))
    :key(:page_down | :char(' '), :plain) => @down(page_rows, @move_to(max(last, @selected + 1)))
    :key(:page_up | :char('b'), :plain) => @up(page_rows, @move_to(min(first, @selected - 1)))
    :key(:home | :char('g'), :plain) => Request { move: :step(-to_the_end) }
    :key(:end | :char('G'), :plain) => Request { move: :step(to_the_end) }
    :mouse(mouse) => match mouse.act {
      :scroll_down => @down(1, :step(1))
      :scroll_up => @up(1, :step(-1))
      :press(:left) => Request { move: :pick(try @lines.get(mouse.row)?.card) }
      else => none
    }
    else => none
  }
}

// A step may be less than a card, so it's only used past either end.
fn Layout.move_to(self, card: Int) -> Move {
  if 0 <= card < @count { :pick(card) } else { :step(card - @selected) }
}

fn Layout.down(self, rows: Size, move: Move) -> Request {
  if @scroll < @max_scroll { return Request { scroll: min(@scroll + rows, @max_scroll) } }
  Request { scroll: @scroll, move }
}

fn Layout.up(self, rows: Size, move: Move) -> Request {
  if @scroll > 0 { return Request { scroll: max(@scroll - rows, 0) } }
  Request { move, card_above: if @selected > 0 { move.from(@selected, @count) } else { none } }
}
