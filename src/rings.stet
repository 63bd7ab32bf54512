// Draws three overlapping rings, as large as there's room for.
//
// The outlines are made of Braille characters, which have 2 by 4 dots. Those dots are about as wide
// as they're tall, so all lengths here are measured in them.
import math { tau }
import extra/tui { Color, Frame, Style }
import ./logic { Group, Region }

// In less room than this, a label could spill into the next region.
pub const min_columns = 35
pub const min_rows = 14

// In fewer rows than this, the labels are cramped.
pub const roomy_rows = 18

// How one region is drawn. `fill` is one character, and `label` has at most three.
pub data Look { fill: Text = " ", label: Text = "", style: Style = Style {} }

// The distance between the centers of two rings, and the size of all three together, in radii.
const spacing = 1.05
const drop = spacing * (3.0).sqrt() / 2.0
const total_width = 2.0 + spacing
const total_height = 2.0 + drop

// The bit for each dot of a Braille character, by row and column.
const dot_bits: [[u8; 2]; 4] = [[0x01, 0x08], [0x02, 0x10], [0x04, 0x20], [0x40, 0x80]]
const blank_braille: u32 = 0x2800

data Point { x: F64, y: F64 }
data Cell { column: Int, row: Int }

// `origin` is halfway between the centers of the outer rings.
data Layout { origin: Point, radius: F64 }

table ring_color(group: Group) -> Color {
  :left   => :cyan
  :middle => :yellow
  :right  => :magenta
}

// These two tables are in radii from the origin.
table ring_center(group: Group) -> (F64, F64) {
  :left   => (-spacing / 2.0, 0.0)
  :middle => (0.0, drop)
  :right  => (spacing / 2.0, 0.0)
}

table label_center(region: Region) -> (F64, F64) {
  :left_only    => (-0.95, -0.25)
  :middle_only  => (0.0, 1.4)
  :right_only   => (0.95, -0.25)
  :left_middle  => (-0.62, 0.68)
  :middle_right => (0.62, 0.68)
  :left_right   => (0.0, -0.4)
  :all_three    => (0.0, 0.3)
  :outside      => (1.3, 1.7)
}

// The outer rings' titles share a row, with a gap between them.
pub fn title_room(group: Group, columns: Size) -> Int {
  if group is :middle { columns } else { (columns - 2) / 2 }
}

// There's a title for each group, which has to fit in its `title_room`.
pub fn draw(edit frame: Frame, titles: [Text], look_of: fn(Region) -> Look) {
  layout = Layout(frame.columns, frame.rows)
  looks = Region.all.map(region => look_of(region))
  for row in 0..frame.rows {
    for column in 0..frame.columns {
      look = looks[Int(layout.region_at(Cell { column, row }))]
      frame.put(column, row, look.fill, look.style)
    }
  }

  draw_outlines(edit frame, layout)
  for at, region in Region.all {
    put_centered(edit frame, layout.cell(label_center(region)), looks[at].label, looks[at].style)
  }

  for at, group in Group.all { put_title(edit frame, layout, group, titles[at]) }
}

// A title is centered on its ring, as far as its share of the row allows.
fn put_title(edit frame: Frame, layout: Layout, group: Group, title: Str) {
  (cell, width) = (layout.title_cell(group), tui.display_width(title))
  room = title_room(group, frame.columns)
  start = if group is :right { frame.columns - room } else { 0 }
  column = (cell.column - width / 2).clamp(start, start + room - width)
  frame.put(column, cell.row, title, Style { color: ring_color(group), bold: true })
}

fn draw_outlines(edit frame: Frame, layout: Layout) {
  var dots = Map<Cell, u8>()
  steps = whole(layout.radius * tau) * 2
  for group in Group.all {
    (center_x, center_y) = ring_center(group)
    for step in 0..steps {
      angle = tau * F64(step) / F64(steps)
      offset = (center_x + angle.cos(), center_y + angle.sin())
      (point, cell) = (layout.point(offset), layout.cell(offset))
      edit bits = dots.get_or_insert(cell, 0)
      bits |= dot_bits[whole(point.y).floor_mod(4)][whole(point.x).floor_mod(2)]
      glyph = Char.of(blank_braille + bits) else panic("every set of dots is a Braille character")
      frame.put(cell.column, cell.row, "{glyph}", Style { color: ring_color(group) })
    }
  }
}

fn put_centered(edit frame: Frame, cell: Cell, text: Str, style: Style) {
  frame.put(cell.column - tui.display_width(text) / 2, cell.row, text, style)
}

// Leaves a row above the rings and one below them, for their titles.
fn Layout.new(columns: Size, rows: Size) -> Layout {
  (width, height) = (F64(columns) * 2.0, F64(rows - 2) * 4.0)
  radius = min((width - 1.0) / total_width, (height - 1.0) / total_height)
  Layout { origin: Point { x: width / 2.0, y: 4.5 + radius }, radius }
}

fn Layout.point(self, offset: (F64, F64)) -> Point {
  Point { x: @origin.x + offset.0 * @radius, y: @origin.y + offset.1 * @radius }
}

fn Layout.cell(self, offset: (F64, F64)) -> Cell {
  point = @point(offset)
  Cell { column: whole(point.x / 2.0), row: whole(point.y / 4.0) }
}

fn Layout.title_cell(self, group: Group) -> Cell {
  (x, y) = ring_center(group)
  side = if group is :middle { 1 } else { -1 }
  edge = @cell((x * 1.5, y + F64(side)))
  Cell { ..edge, row: edge.row + side }
}

fn Layout.encloses(self, group: Group, cell: Cell) -> Bool {
  center = @point(ring_center(group))
  across = F64(cell.column) * 2.0 + 1.0 - center.x
  down = F64(cell.row) * 4.0 + 2.0 - center.y
  across * across + down * down < @radius * @radius
}

fn Layout.region_at(self, cell: Cell) -> Region {
  Region.all.first_where(
    region => Group.all.all(group => region.is_in(group) == @encloses(group, cell))
  ) else panic("there's a region for every combination of groups")
}

fn whole(length: F64) -> Int {
  length.floor().to_int() else panic("a length on a screen is small")
}
