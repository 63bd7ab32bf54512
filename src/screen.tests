// Reads a drawn screen as a student would. It knows nothing of the program's state or layout: the
// statements come from their English, and each ring from the outline that has its title's color.
import extra/tui { Color, Frame, Style }
import ./logic { Emptiness, Form, Given, Group, Premises, Region, Statement }
import ./model

pub data Screen {
  names: Names,
  given: Given,
  // The characters in each region, row by row.
  contents: Map<Region, Text>,
  // All that's said beside the rings or above them, as one line.
  words: Text,
}

// The group that each word stands for, such as "baker" or "tall".
pub data Names { groups: Map<Text, Group> }

data Cell { column: Int, row: Int, glyph: Char, color: Color }

// The smallest rectangle around some points.
data Bounds { left: Int, right: Int, top: Int, bottom: Int }

// This is measured in dots, of which a cell has 2 by 4.
data Circle { x: F64, y: F64, radius: F64 }

const first_body_row = 5

// The column and row of the dot that each bit of a Braille character stands for.
const braille_dots = [(0, 0), (0, 1), (0, 2), (1, 0), (1, 1), (1, 2), (0, 3), (1, 3)]

// The frame has to be large enough to show everything without scrolling.
pub fn Screen.new(frame: Frame) -> Screen {
  lines: List<Text> = frame.text().lines().map(line => "{line.trim()}")
  (first, second) = (lines[1].lower_ascii(), lines[2].lower_ascii())
  names = Names(first, second)
  premises = Premises { first: names.statement(first), second: names.statement(second) }

  var cells = List<Cell>(), colors = Map<Group, Color>()
  for row, runs in frame.runs() {
    if row < first_body_row { continue }
    if lines[row].starts_with("f1 help") { break }
    var column = 0
    for run in runs {
      title = if is_title(run.style) { names.groups.get(stem(run.text)) } else { none }
      if title is some(group) { colors[group] = run.style.color }
      for glyph in run.text.chars {
        if title is none {
          cells.push(Cell { column, row, glyph, color: run.style.color })
        }

        column += 1
      }
    }

    cells.push(Cell { column: frame.columns, row, glyph: ' ', color: :usual })
  }

  (contents, words) = sort_cells(cells, colors)
  given = Given { premises, emptiness: setting_in(lines[0]) }
  Screen { names, given, contents, words }
}

pub fn Screen.regions_with(self, symbol: Str) -> List<Region> {
  Region.all.filter(region => @contents[region].contains(symbol))
}

// What's written in a region, apart from any shading.
pub fn Screen.label(self, region: Region) -> Text {
  @contents[region].replace(" ", "").replace("░", "").replace("▓", "")
}

// What's left to read of a screen's words.
pub data Words { rest: Text }

// Reads past `pattern`, and returns the text that each * in it stood for.
pub fn Words.fill_in(edit self, pattern: Str) -> List<Text> {
  pieces = pattern.split('*').list()
  @pass(pieces[0])
  var found = List<Text>()
  for piece in pieces[1..] {
    (blank, some(after)) = @rest.cut_text(piece) else panic("{@rest} doesn't fit {pattern}")
    found.push(blank.trim())
    @rest = after.trim()
  }

  found
}

pub fn Words.pass(edit self, text: Str) {
  after = @rest.strip_prefix(text) else panic("{@rest} doesn't start with {text}")
  @rest = after.trim()
}

fn setting_in(header: Str) -> Emptiness {
  if header.starts_with("Groups MAY be empty") { return :may_be_empty }
  if header.starts_with("Groups are NEVER empty") { return :never_empty }
  panic("the setting isn't shown")
}

fn is_title(style: Style) -> Bool { style.bold and style.color is not :usual }

// Gives each cell that's among the rings to its region, and the others to the words.
fn sort_cells(cells: [Cell], colors: Map<Group, Color>) -> (Map<Region, Text>, Text) {
  outlines = cells.filter(cell => cell.is_outline())
  area = Bounds(outlines.map(cell => (cell.column, cell.row)))
  rings = Group.all.map(group => {
    Circle(outlines.filter(cell => cell.color == colors[group]).flat_map(cell => cell.dots()))
  })

  regions = Map.of(Region.all, region => {
    (Group.all.map(group => model.members(group).has(region)), region)
  })

  var contents = Map.of(Region.all, region => (region, Text())), words = ""
  for cell in cells {
    if not area.has(cell) {
      words.push_char(cell.glyph)
    } else if not cell.is_outline() {
      contents[regions[rings.map(ring => ring.encircles(cell))]].push_char(cell.glyph)
    }
  }

  (contents, words.words().list().join(" "))
}

fn Cell.is_outline(self) -> Bool { @glyph is '⠁'..='⣿' }

fn Cell.dots(self) -> List<(Int, Int)> {
  var found = List<(Int, Int)>()
  for bit, (across, down) in braille_dots {
    if ((Int(@glyph) >> bit) & 1) == 1 { found.push((@column * 2 + across, @row * 4 + down)) }
  }

  found
}

fn Bounds.new(points: [(Int, Int)]) -> Bounds {
  (xs, ys) = (points.map(point => point.0).sorted(), points.map(point => point.1).sorted())
  Bounds { left: xs[0], right: xs[xs.size - 1], top: ys[0], bottom: ys[ys.size - 1] }
}

fn Bounds.has(self, cell: Cell) -> Bool {
  @left <= cell.column <= @right and @top <= cell.row <= @bottom
}

// This is a least-squares fit. The outermost dots won't do, since a cell where two outlines cross
// has the dots of both in one color.
fn Circle.new(dots: [(Int, Int)]) -> Circle {
  count = F64(dots.size)
  (mean_x, mean_y) = (F64(dots.sum(dot => dot.0)) / count, F64(dots.sum(dot => dot.1)) / count)
  var xx = 0.0, xy = 0.0, yy = 0.0, skew_x = 0.0, skew_y = 0.0
  for dot in dots {
    (x, y) = (F64(dot.0) - mean_x, F64(dot.1) - mean_y)
    xx += x * x
    xy += x * y
    yy += y * y
    skew_x += x * (x * x + y * y) / 2.0
    skew_y += y * (x * x + y * y) / 2.0
  }

  across = (skew_x * yy - skew_y * xy) / (xx * yy - xy * xy)
  down = (skew_y * xx - skew_x * xy) / (xx * yy - xy * xy)
  radius = (across * across + down * down + (xx + yy) / count).sqrt()
  Circle { x: mean_x + across, y: mean_y + down, radius }
}

fn Circle.encircles(self, cell: Cell) -> Bool {
  (across, down) = (F64(cell.column) * 2.0 + 0.5 - @x, F64(cell.row) * 4.0 + 1.5 - @y)
  across * across + down * down < @radius * @radius
}

// The middle group is the one that both statements mention.
fn Names.new(first: Str, second: Str) -> Names {
  var groups = Map<Text, Group>()
  for (sentence, outer) in [(first, Group.left), (second, Group.right)] {
    (_, subject, predicate) = parts_of(sentence)
    for word in [subject, predicate] {
      groups[word] = if groups.has(word) { :middle } else { outer }
    }
  }

  Names { groups }
}

pub fn Names.group(self, name: Str) -> Group {
  @groups.get(stem(name)) else panic("no group is called {name}")
}

pub fn Names.statement(self, sentence: Str) -> Statement {
  (form, subject, predicate) = parts_of(sentence)
  Statement(form, @groups[subject], @groups[predicate])
}

fn parts_of(sentence: Str) -> (Form, Str, Str) {
  (opening, some(rest)) = sentence.trim_suffix(".").cut(' ') else panic("{sentence} is too short")
  (subject, some(predicate)) = rest.cut_text(" are ") else panic("{sentence} has no verb")
  form: Form = match (opening, predicate.starts_with("not ")) {
    ("all", false) => :all_are
    ("no", false) => :none_are
    ("some", false) => :some_are
    ("some", true) => :some_are_not
    else => panic("{sentence} isn't a statement")
  }

  (form, stem(subject), stem(predicate.trim_prefix("not ")))
}

fn stem(name: Str) -> Str {
  name
    .trim_prefix("a ")
    .trim_prefix("an ")
    .trim_prefix("in ")
    .trim_suffix(" people")
    .trim_suffix("s")
}
