// The shapes of places. A chart is a square of cells, and zooming in enlarges one part's shape,
// roughens its edges and divides it again. Shapes are scenery, and say nothing about the totals.
import math { pi }
import random { Rng }
import shading
import vectors { Vec2, vec2 }
import ./settlement { part_count }

// The number of cells along each side.
const side = 112

// `beyond` is land that's outside the charted place.
pub type Cell = sea | beyond | part(u8)

// A position on a chart, from (0, 0) at the top left to (1, 1).
pub type Point = Vec2<F64>

// `centers` has a point well inside each part, from north to south.
pub type Chart { cells: List<Cell>, pub readonly centers: List<Point> }

// Returns an island.
pub fn of_country(seed: u64) -> Chart {
  var rng = random.new(seed)
  noise = Noise(edit rng)
  cells = List.filled_by(side * side, index => {
    point = point_of(index)
    coast = 0.25 + 0.24 * noise.at(point, 3.5) + 0.04 * noise.at(point, 12.0)
    if (point - vec2(0.5, 0.5)).length() < coast { Cell.part(0) } else { Cell.sea }
  })

  Chart { cells, centers: [] }.zoom(0, rng.next())
}

// Anything off the chart is sea.
pub fn Chart.at(self, point: Point) -> Cell {
  if not (0.0 <= point.x < 1.0 and 0.0 <= point.y < 1.0) { return :sea }
  @cells[cell_number(point.y) * side + cell_number(point.x)]
}

// Returns the chart of one part, which is stretched to fill it. If the part is in pieces, that goes
// for the largest, or a distant scrap would keep it small and leave no room for its own parts.
pub fn Chart.zoom(self, part: Size, seed: u64) -> Chart {
  var rng = random.new(seed)
  (low, high) = bounds(largest_piece(indexes_of(@cells, part)))
  (middle, span) = (low.mix(high, 0.5), (high - low).scale(1.07))
  (across, down) = (Noise(edit rng), Noise(edit rng))
  cells = List.filled_by(side * side, index => {
    point = point_of(index)
    wobble = vec2(across.at(point, 14.0) - 0.5, down.at(point, 14.0) - 0.5).scale(0.04)
    match @at(middle + (point + wobble - vec2(0.5, 0.5)).times(span)) {
      :sea => Cell.sea
      :part(number) if number == part => Cell.part(0)
      :part(_) | :beyond => Cell.beyond
    }
  })

  divided(cells, edit rng)
}

// Divides the cells of part 0 into parts of equal area.
fn divided(take cells: List<Cell>, edit rng: Rng) -> Chart {
  var regions = List<List<Size>>()
  cut(indexes_of(cells, 0), part_count, edit regions, edit rng)
  var parts = regions.map(region => (heart(region), copy region))
  parts.sort_by(part => part.0.y)
  for number, (_, region) in parts {
    for index in region { cells[index] = :part(u8(number)) }
  }

  Chart { cells, centers: parts.map(part => part.0) }
}

// Cuts a region into `count`, each time along a wavy line across its length.
fn cut(take region: List<Size>, count: Size, edit regions: List<List<Size>>, edit rng: Rng) {
  if count == 1 { return regions.push(region) }

  direction = lengthwise(region, edit rng)
  noise = Noise(edit rng)
  region.sort_by_int(index => {
    point = point_of(index)
    distance = point.dot(direction) + 0.1 * noise.at(point, 7.0)
    (distance * 1.0e6).to_int() else panic("it's finite")
  })

  near_count = (count + rng.below(2)) / 2
  far = region.split_off(region.size * near_count / count)
  cut(region, near_count, edit regions, edit rng)
  cut(far, count - near_count, edit regions, edit rng)
}

// Roughly the direction in which a region is longest. Cutting across that avoids slivers.
fn lengthwise(region: [Size], edit rng: Rng) -> Point {
  (middle, tilt) = (center(region), rng.float())
  directions = List.filled_by(6, step => {
    angle = (F64(step) + tilt) * pi / 6.0
    vec2(angle.cos(), angle.sin())
  })

  directions.max_by(direction => {
    var spread = 0.0
    for index in region { spread += (point_of(index) - middle).dot(direction).abs() }
    spread
  }) else panic("there are six")
}

fn indexes_of(cells: [Cell], part: Size) -> List<Size> {
  var indexes = List<Size>()
  for index, cell in cells {
    if cell is :part(number) and number == part { indexes.push(index) }
  }

  indexes
}

// The largest set of a region's cells that are joined side to side.
fn largest_piece(region: [Size]) -> List<Size> {
  var is_left = mask_of(region), largest = List<Size>()
  for start in region {
    if not is_left[start] { continue }
    is_left[start] = false
    var piece: List<Size> = [start], done = 0
    while done < piece.size {
      for step in [(-1, 0), (1, 0), (0, -1), (0, 1)] {
        if moved(piece[done], step) is some(next) and is_left[next] {
          is_left[next] = false
          piece.push(next)
        }
      }

      done += 1
    }

    if piece.size > largest.size { largest = piece }
  }

  largest
}

fn mask_of(region: [Size]) -> List<Bool> {
  var is_inside = List.filled(side * side, false)
  for index in region { is_inside[index] = true }
  is_inside
}

// The cell that's this far to the right and down, if it's on the chart.
fn moved(index: Size, step: (Int, Int)) -> Size? {
  (x, y) = (index % side + step.0, index / side + step.1)
  if 0 <= x < side and 0 <= y < side { y * side + x } else { none }
}

// The top left and bottom right corners of a region.
fn bounds(region: [Size]) -> (Point, Point) {
  var low: Point = vec2(1.0, 1.0), high: Point = vec2(0.0, 0.0)
  for index in region {
    (low, high) = (low.min(point_of(index)), high.max(point_of(index)))
  }

  (low, high)
}

fn center(region: [Size]) -> Point {
  var sum: Point = vec2(0.0, 0.0)
  for index in region { sum += point_of(index) }
  sum.scale(1.0 / F64(region.size))
}

// The cell that's nearest to a region's center, of those that are best surrounded by the region.
// The center itself is outside a region that's bent, or in pieces.
fn heart(region: [Size]) -> Point {
  (is_inside, middle) = (mask_of(region), center(region))
  best = region.min_by(index => {
    inside = surroundings.count(step => moved(index, step) is some(near) and is_inside[near])
    (-inside, (point_of(index) - middle).length())
  })

  point_of(best else panic("every part has cells"))
}

const surroundings: List<(Int, Int)> = [
  (-6, 0),
  (6, 0),
  (0, -6),
  (0, 6),
  (-3, -3),
  (3, -3),
  (-3, 3),
  (3, 3),
]

fn point_of(index: Size) -> Point {
  vec2(F64(index % side) + 0.5, F64(index / side) + 0.5).scale(1.0 / F64(side))
}

fn cell_number(fraction: F64) -> Int { (fraction * F64(side)).floor().to_int_clamped(0, side - 1) }

// One of many smooth random fields, with values from 0 to 1.
type Noise { offset: Point }

fn Noise.new(edit rng: Rng) -> Noise {
  Noise { offset: vec2(rng.float(), rng.float()).scale(200.0) }
}

fn Noise.at(self, point: Point, bumps_per_side: F64) -> F64 {
  shading.noise((@offset + point.scale(bumps_per_side)).to_f32())
}
