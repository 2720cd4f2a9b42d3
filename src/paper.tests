// Reads the printed page back, so that tests can see it as a family would.
import html { Tag }
import markup
import ./geometry { Cm, Point, Rect, Span }
import ./layout { Block, Layout }
import ./sheets

pub data Shape { class: Text, area: Rect }

// `ink` is the paper that its letters take up.
pub data Label { place: Point, text: Text, ink: Rect }

// Whatever is outside `view` isn't printed.
pub data Drawing { class: Text, view: Rect, shapes: List<Shape> = [], labels: List<Label> = [] }

// `lines` has the headings, paragraphs and list items. A table is rows of cells. Bold text is put
// between asterisks.
pub data Sheet {
  lines: List<Text> = [],
  tables: List<List<List<Text>>> = [],
  drawings: List<Drawing> = [],
}

fn number(text: Str?) -> Cm { Cm(text?.to_int() else panic("that isn't a number")) }

pub fn rect(x: Cm, y: Cm, width: Cm, height: Cm) -> Rect {
  Rect { x: Span { start: x, end: x + width }, y: Span { start: y, end: y + height } }
}

fn class_of(tag: Tag) -> Text { tag.get("class") else panic("it has no class") }

fn drawing_of(tag: Tag) -> Drawing {
  view = (tag.get("viewbox") else "").words().map(word => number(word))
  Drawing { class: class_of(tag), view: rect(view[0], view[1], view[2], view[3]) }
}

fn shape_of(tag: Tag) -> Shape {
  (x, y) = (number(tag.get("x") else "0"), number(tag.get("y") else "0"))
  Shape {
    class: class_of(tag),
    area: rect(x, y, number(tag.get("width")), number(tag.get("height"))),
  }
}

// In hundredths of the font's size. These are from DejaVu Sans, which is wider than Arial.
table letter_width(letter: Char) -> Int {
  ' ' or '.' => 32
  'F'        => 58
  '0'..='9'  => 64
  'M' or 'W' => 99
  else       => 84
}

// The ink is measured to the whole centimeter.
fn label_of(place: Point, text: Str, size: Int, is_turned: Bool) -> Label {
  length = text.char_list().sum(letter => letter_width(letter)) * size / 100
  (right, down) = if is_turned { (size / 2, length / 2) } else { (length / 2, size / 2) }
  Label { place, text, ink: rect(place.x - right, place.y - down, 2 * right, 2 * down) }
}

fn last_of<T>(items: [T]) -> edit T { items[items.size - 1] }

// Returns the sheets for a house called "casa", in order.
pub fn printed(laid: Layout) -> List<Sheet> {
  var pivot: Text? = none, size = 0
  var done = List<Sheet>(), sheet = Sheet {}, words = "", place = Point { x: 0, y: 0 }
  for token in html.tokens(sheets.page(laid, "casa").text()) {
    match token {
      :text(text) => words.add(text)
      :start(tag) => match tag.name {
        "h1" | "h2" | "h3" | "p" | "li" | "th" | "td" => words.clear()
        "b" => words.add("*")
        "table" => sheet.tables.push([])
        "tr" => last_of(edit sheet.tables).push([])
        "svg" => sheet.drawings.push(drawing_of(tag))
        "rect" => last_of(edit sheet.drawings).shapes.push(shape_of(tag))
        "g" => pivot = tag.get("transform")
        "text" => {
          place = Point { x: number(tag.get("x")), y: number(tag.get("y")) }
          (words, size) = ("", number(tag.get("font-size")))
        }
        else => {}
      }
      :end(name) => match name {
        "h1" | "h2" | "h3" | "p" | "li" => sheet.lines.push(words)
        "th" | "td" => last_of(edit last_of(edit sheet.tables)).push(words)
        "b" => words.add("*")
        "text" => {
          last_of(edit sheet.drawings).labels.push(label_of(place, words, size, pivot is not none))
        }
        // A label that's turned about any other point would be printed away from its place.
        "g" => expect pivot.take() == "rotate(-90 {place.x} {place.y})"
        "section" => done.push(replace(edit sheet, Sheet {}))
        else => {}
      }
      :comment(_) => {}
    }
  }

  done
}

// Returns the sheets that come after the delivery and the openings, and before the side views.
pub fn course_sheets(laid: Layout) -> List<Sheet> {
  all = printed(laid)
  expect all.size == laid.house.courses + 3
  all[2..all.size - 1]
}

pub fn Drawing.has_label(self, text: Str, area: Rect) -> Bool {
  @labels.any(label => label.text == text and area.has(label.place.x, label.place.y))
}

pub fn Drawing.is_in_view(self) -> Bool {
  @shapes.all(shape => @view.contains(shape.area))
    and @labels.all(label => @view.has(label.place.x, label.place.y))
}

// Returns the rows of the sheet's table that has this first heading, if there is one.
pub fn rows_under(sheet: Sheet, heading: Str) -> List<List<Text>> {
  sheet.tables.filter(table => table[0][0] == heading).flat_map(table => copy table[1..])
}

// Returns the page's words, with a space in place of each tag.
pub fn words_of(html: Html) -> Text {
  html.text().split('<').map(part => part.cut('>').1 else part).join(" ").words().list().join(" ")
}

pub fn centimeters(meters: Str) -> Int {
  meters.replace(".", "").to_int() else panic("that isn't a length")
}

// Returns how many whole blocks, halves and cut pieces there are.
pub fn counted(blocks: [Block]) -> [Int; 3] {
  lengths = blocks.map(block => block.length())
  [
    lengths.count(length => length == 40),
    lengths.count(length => length == 20),
    lengths.count(length => length != 40 and length != 20),
  ]
}
