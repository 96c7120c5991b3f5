// Where the sheet is on the stage. It's seen from the front and a little above, by a camera that
// keeps upright lines upright, so it can be described as a row of columns.
import math { pi }
import ../steel/hands { Pose, fraction_of }
import ../steel/spot { Spot, aspect }

pub const stage_width = 1000.0
pub const stage_height = 660.0

// The stage's units for one height of the sheet.
const sheet_size = 455.0

pub const strip_count = 96

pub data Point { x: F64, y: F64 }

// As an SVG transform.
pub fn Point.translation(self) -> Text { "translate({@x.to_fixed(1)} {@y.to_fixed(1)})" }

pub data Column { x: F64, top: F64, bottom: F64 }

// The columns are evenly spaced on the sheet, from its left edge to its right.
pub data Outline { columns: List<Column> }

// How steeply the bend alone makes the sheet slope toward the viewer, as an angle.
pub fn bend_angle(pose: Pose, across: F64) -> F64 { 0.9 * pose.curve() * (pi * across).cos() }

// `top` and `bottom` are how far the vibrations have moved each column's ends toward the viewer.
pub fn Outline.of(pose: Pose, top: [F64], bottom: [F64]) -> Outline {
  arch = arch_of(pose)
  middle = arch[strip_count / 2]
  level = stage_height / 2.0 - 55.0 * fraction_of(pose.lift)
  columns = List.filled_by(strip_count + 1, i => {
    depth = arch[i].y - 0.6 * middle.y
    Column {
      x: stage_width / 2.0 + (arch[i].x - middle.x) * scale_at(depth + (top[i] + bottom[i]) / 2.0),
      top: level + height_on_stage(-0.5, depth + top[i]),
      bottom: level + height_on_stage(0.5, depth + bottom[i]),
    }
  })

  Outline { columns }
}

// The bent sheet as it's seen from above. Steel doesn't stretch, so arching draws the edges in.
fn arch_of(pose: Pose) -> List<Point> {
  step = aspect / F64(strip_count)
  var point = Point { x: 0.0, y: 0.0 }, points = List<Point>()
  for i in 0..=strip_count {
    points.push(point)
    angle = bend_angle(pose, (F64(i) + 0.5) / F64(strip_count))
    point = Point { x: point.x + step * angle.cos(), y: point.y + step * angle.sin() }
  }

  points
}

fn scale_at(depth: F64) -> F64 { sheet_size / (1.0 - depth / 6.0) }

fn height_on_stage(down: F64, depth: F64) -> F64 { (down + 0.36 * depth) * scale_at(depth) }

fn between(from: F64, to: F64, fraction: F64) -> F64 { from + (to - from) * fraction }

fn Outline.column_at(self, position: F64) -> Column {
  index = position.floor().to_int_clamped(0, strip_count - 1)
  (left, right) = (@columns[index], @columns[index + 1])
  fraction = position - F64(index)
  Column {
    x: between(left.x, right.x, fraction),
    top: between(left.top, right.top, fraction),
    bottom: between(left.bottom, right.bottom, fraction),
  }
}

pub fn Outline.point_of(self, spot: Spot) -> Point {
  column = @column_at(spot.across() * F64(strip_count))
  Point { x: column.x, y: between(column.top, column.bottom, spot.down()) }
}

// This is none for a point that's off the sheet.
pub fn Outline.spot_at(self, point: Point) -> Spot? {
  right = try @columns.find_where(column => column.x > point.x)
  if right == 0 { return none }
  from = @columns[right - 1].x
  position = F64(right - 1) + (point.x - from) / (@columns[right].x - from)
  column = @column_at(position)
  down = (point.y - column.top) / (column.bottom - column.top)
  Spot {
    x: try (1000.0 * position / F64(strip_count)).round().to_int(0, 1000),
    y: try (1000.0 * down).round().to_int(0, 1000),
  }
}
