// How lengths become a terminal's cells, and what blocks look like there. Each kind of block has
// its own characters as well as its own color.
import extra/tui { Color, Frame, Style }
import ./geometry { Span }
import ./house { OpeningKind }
import ./layout { BlockKind }

pub table Zoom | next: Zoom {
  fit          | :near
  near         | :nearest
  nearest      | :fit
}

// Returns the centimeters in a column. `is_enough` says whether a scale shows everything.
pub fn Zoom.scale(self, is_enough: fn(Int) -> Bool) -> Int {
  match self {
    :fit => [10, 20, 40, 80, 160].first_where(scale => is_enough(scale)) else 320
    :near => 10
    :nearest => 5
  }
}

// Maps positions along one axis to cells. `first` is the cell at the screen's edge.
pub data Ruler { scale: Int, first: Int }

pub fn fits(content: Span, scale: Int, cell_count: Int, margin: Int) -> Bool {
  content.end.ceil_div(scale) - content.start.floor_div(scale) + 2 * margin <= cell_count
}

// Shows all of the content if it fits, and otherwise the part around `focus`.
pub fn Ruler.around(content: Span, focus: Int, scale: Int, cell_count: Int, margin: Int) -> Ruler {
  earliest = content.start.floor_div(scale) - margin
  latest = content.end.ceil_div(scale) + margin - cell_count
  Ruler { scale, first: max(earliest, min(focus.floor_div(scale) - cell_count / 2, latest)) }
}

// Returns a span's first cell and its number of cells.
pub fn Ruler.cover(self, span: Span) -> (Int, Int) {
  start = span.start.floor_div(@scale)
  (start - @first, max(span.end.floor_div(@scale) - start, 1))
}

// Like `cover`, for a span that ends a wall. It reaches the cell of the wall's last square, so that
// rounding leaves no hole at a corner.
pub fn Ruler.cover_to_corner(self, span: Span, thickness: Int) -> (Int, Int) {
  (start, count) = @cover(span)
  corner = (span.end - thickness).floor_div(@scale) - @first
  (start, max(count, corner + 1 - start))
}

pub data Cells { column: Int, row: Int, width: Int, height: Int }

pub fn Cells.fill(self, edit frame: Frame, glyph: Str, style: Style) {
  line = glyph.repeat(@width)
  for row in @row..@row + @height { frame.put(@column, row, line, style) }
}

table paint(kind: BlockKind, is_infill: Bool) -> Color {
  :cut   | _     => :numbered(203)
  _      | true  => :numbered(114)
  :whole | false => :numbered(180)
  :half  | false => :numbered(110)
}

pub fn block_style(kind: BlockKind, is_infill: Bool = false) -> Style {
  Style { color: :numbered(16), background: paint(kind, is_infill) }
}

pub const concrete_style = Style { color: :numbered(16), background: :numbered(248) }

pub fn opening_style(kind: OpeningKind) -> Style {
  Style { color: if kind.is_filled { :green } else { :cyan } }
}

pub fn Cells.draw_block(self, edit frame: Frame, kind: BlockKind, is_infill: Bool) {
  style = block_style(kind, is_infill)
  if kind is :cut { return @fill(edit frame, "/", style) }
  if @width == 1 {
    return @fill(edit frame, if kind is :whole { "□" } else { "▫" }, style)
  }

  // At any scale, it's the underscore that tells a whole from a half.
  if @height == 1 {
    middle = if kind is :whole { "_" } else { " " }
    sign = if kind is :whole and @width == 2 { "[_" } else { "[{middle.repeat(@width - 2)}]" }
    return frame.put(@column, @row, sign, style)
  }

  for row in 0..@height {
    (left, middle, right) = if row == 0 {
      ("┌", "─", "┐")
    } else if row == @height - 1 {
      ("└", "─", "┘")
    } else {
      ("│", " ", "│")
    }

    frame.put(@column, @row + row, "{left}{middle.repeat(@width - 2)}{right}", style)
  }
}

pub fn Cells.draw_column(self, edit frame: Frame) { @fill(edit frame, "█", Style {}) }

pub fn Cells.draw_concrete(self, edit frame: Frame) { @fill(edit frame, "#", concrete_style) }

pub fn Cells.draw_cursor(self, edit frame: Frame) {
  @fill(edit frame, "+", Style { color: :yellow, bold: true, reverse: true })
}
