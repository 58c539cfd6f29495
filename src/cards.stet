// A scrolling column of cards, one of which is selected. A card that's taller than the column is
// scrolled through before the selection moves on, so that all of a long passage can be read.
import extra/term_ui as ui
import extra/tui { Frame, Run }
import ./wording { agreed, run }

pub type Row = List<Run>

pub type Move = previous | next | first | last | pick(Size)

// How many rows of a tall card are still below the bottom, once it has been scrolled. They're
// counted from that end since its heading can change.
pub data Scroll { card: Size = 0, rows_left: Size? = none }

// Returns none for a card that's shown from its start, as any is but the one that was scrolled.
fn Scroll.rows_left_in(self, card: Size) -> Size? {
  if @card == card { @rows_left } else { none }
}

// Returns the same place, for a card that has moved to another position.
pub fn Scroll.renumbered(self, before: Size, after: Size) -> Scroll {
  Scroll { card: after, rows_left: @rows_left_in(before) }
}

const gutter = 2

// Draws the cards, and follows the reader's keys. `card` is given a position and a width. `select`
// makes a move, and returns the card that's then selected, which may be the same one.
pub fn show(
  count: Size,
  selected: Size,
  edit scroll: Scroll,
  card: fn(Size, Size) -> List<Row>,
  select: fn(Move) -> Size,
) {
  ui.with_size((columns, rows) => {
    width = max(columns - gutter, 1)
    layout = lay_out(count, selected, scroll.rows_left_in(selected), rows, at => card(at, width))
    ui.canvas((edit frame) => layout.draw(edit frame))
    ui.on_event(event => {
      match layout.request_for(event) else return false {
        :scroll_to(rows_left) => scroll = layout.scrolled_to(rows_left)
        :go_down(move) => {
          _ = select(move)
          scroll = layout.scrolled_to(0)
        }
        :go_up(move) => {
          reached = select(move)
          enters_tall_card = reached != selected and card(reached, width).size > rows
          scroll = if enters_tall_card { Scroll { card: reached, rows_left: 0 } } else { Scroll {} }
        }
        :jump(move) => {
          _ = select(move)
          scroll = Scroll {}
        }
      }

      true
    })
  })
}

// The same, for a list in which each step is a whole card.
pub fn show_list(
  count: Size,
  edit selected: Size,
  edit scroll: Scroll,
  card: fn(Size, Size) -> List<Row>,
) {
  show(count, selected, edit scroll, card, move => {
    selected = move.from(selected, count)
    selected
  })
}

// The mark ends the last row if all of it fits there, and otherwise starts a new one.
pub fn add_mark(edit rows: List<Row>, mark: Run, width: Size) {
  ending: Row = [run("  "), mark]
  if tui.wrap(rows[rows.size - 1] + ending, width).size == 1 {
    rows[rows.size - 1] += ending
  } else {
    rows += tui.wrap([mark], width)
  }
}

// Returns the position that a move leads to, among `count`.
pub fn Move.from(self, position: Size, count: Size) -> Size {
  match self {
    :previous => max(position - 1, 0)
    :next => min(position + 1, count - 1)
    :first => 0
    :last => count - 1
    :pick(picked) => picked
  }
}

data Line { card: Size?, runs: Row = [] }

// The selected card has `overflow` rows that don't fit, of which `rows_left` are below the bottom.
data Layout { lines: List<Line>, count: Size, selected: Size, overflow: Size, rows_left: Size }

// Centers the selected card, and fills the rest of the height with its neighbors.
fn lay_out(
  count: Size,
  selected: Size,
  scrolled: Size?,
  height: Size,
  card: fn(Size) -> List<Row>,
) -> Layout {
  own = lines_of(selected, card(selected))
  spare = max(height - own.size, 0)
  var above = List<Line>(), below = List<Line>()
  for at in reverse 0..selected {
    if above.size >= spare { break }
    above = lines_of(at, card(at)) + [Line { card: none }] + above
  }

  for at in selected + 1..count {
    if below.size >= spare { break }
    below.push(Line { card: none })
    below.append(lines_of(at, card(at)))
  }

  overflow = max(own.size - height, 0)
  rows_left = min(scrolled else overflow, overflow)
  lines = above.last_items(max(spare / 2, spare - below.size)) + own[overflow - rows_left..] + below
  Layout { lines: lines.first_items(height), count, selected, overflow, rows_left }
}

fn lines_of(card: Size, rows: [Row]) -> List<Line> { rows.map(runs => Line { card, runs }) }

fn Layout.draw(self, edit frame: Frame) {
  for row, line in @lines {
    if line.card == @selected { frame.put(0, row, "▌", agreed) }
    frame.put_row(gutter, row, line.runs)
  }

  if @rows_left < @overflow { frame.put(0, 0, "↑", agreed) }
  if @rows_left > 0 { frame.put(0, frame.rows - 1, "↓", agreed) }
}

// The reader goes down or up from a card only once there's no more of it to scroll through.
type Request = scroll_to(rows_left: Size) | go_down(Move) | go_up(Move) | jump(Move)

fn Layout.request_for(self, event: tui.Event) -> Request? {
  page_rows = max(@lines.size - 1, 1)
  match event {
    :key(:down | :char('j'), :plain) => @down(1, :next)
    :key(:up | :char('k'), :plain) => @up(1, :previous)
    :key(:page_down | :char(' '), :plain) => @down(page_rows, @next_page())
    :key(:page_up | :char('b'), :plain) => @up(page_rows, @previous_page())
    :key(:home | :char('g'), :plain) => :jump(:first)
    :key(:end | :char('G'), :plain) => :jump(:last)
    :mouse(mouse) => match mouse.act {
      :scroll_down => @down(1, :next)
      :scroll_up => @up(1, :previous)
      :press(:left) => :jump(:pick(try @lines.get(mouse.row)?.card))
      else => none
    }
    else => none
  }
}

fn Layout.down(self, rows: Size, move: Move) -> Request {
  if @rows_left > 0 { :scroll_to(max(@rows_left - rows, 0)) } else { :go_down(move) }
}

fn Layout.up(self, rows: Size, move: Move) -> Request {
  if @rows_left < @overflow { :scroll_to(@rows_left + rows) } else { :go_up(move) }
}

// A page goes only as far as the furthest card in sight, so that none is skipped. A step may be
// less than a card, so it's only used at either end.
fn Layout.next_page(self) -> Move {
  if @selected == @count - 1 { return :next }
  :pick(max(@cards_in_sight().last() else @selected, @selected + 1))
}

fn Layout.previous_page(self) -> Move {
  if @selected == 0 { return :previous }
  :pick(min(@cards_in_sight().first() else @selected, @selected - 1))
}

fn Layout.cards_in_sight(self) -> List<Size> { @lines.filter_map(line => line.card) }

fn Layout.scrolled_to(self, rows_left: Size) -> Scroll {
  if rows_left < @overflow { Scroll { card: @selected, rows_left } } else { Scroll {} }
}
