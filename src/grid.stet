// The probability grid: where on the sky the event may have been.

import csv
import ./rounding { without_float_error }
import ./sky { Declination, Position, RightAscension }

pub type Probability = F64 where 0.0 <= it <= 1.0, "must be 0 to 1"

// A cell's width and height in degrees. Cells are counted from right ascension 0 and the south
// pole.
pub type Step = F64 where divides_sky(it), "must divide 180 degrees into a whole number of cells"

// With more rows than this, a float couldn't tell one from the next.
const max_rows = 1_000_000_000_000_000

fn divides_sky(step: F64) -> Bool {
  rows = 180.0 / step
  1.0 <= rows <= F64(max_rows) and rows.is_near(rows.round(), 0.01)
}

// A cell's center, and the probability that the event was in it.
pub data Cell is csv.Csv { ra: RightAscension, dec: Declination, probability: Probability }

// How far a grid's total may be off, since its probabilities were rounded when they were written.
// The billionth is for a float's error, in a total that's off by just a hundredth.
const rounding_allowance = 0.01 + 1e-9

pub type GridError = off_center(Cell) | repeated(Cell) | over_one(total: F64)

GridError is Shown {
  fn text(self) -> Text {
    match self {
      :off_center(cell) => "ra {cell.ra}, dec {cell.dec} isn't the center of a cell"
      :repeated(cell) => "the cell at ra {cell.ra}, dec {cell.dec} is listed twice"
      :over_one(total) => "the probabilities add up to {total.to_fixed(3)}, which is more than 1"
    }
  }
}

// Cells that are left out are taken to be less probable than all those that are listed.
pub type Grid { tiling: Tiling, levels: Map<Tile, F64>, pub readonly total: F64 }

pub fn Grid.new(step: Step, cells: [Cell]) -> Grid {
  tiling = Tiling { rows: (180.0 / step).round().to_int() else panic("a Step divides the sky") }
  var listed = Set<Tile>(), ranked = List<Ranked>()
  for cell in cells {
    position = Position { ra: cell.ra, dec: cell.dec }
    if not tiling.is_center(position) { fail GridError.off_center(cell) }

    tile = tiling.tile_at(position)
    if listed.has(tile) { fail GridError.repeated(cell) }
    listed.add(tile)

    if cell.probability > 0.0 {
      density = cell.probability / tiling.relative_area(tile)
      ranked.push(Ranked { tile, probability: cell.probability, density })
    }
  }

  // Cells shrink toward the poles, so they're ranked by density. Those that tie share a level,
  // which keeps the order of the list from deciding who's inside a region.
  ranked.sort_by(cell => -cell.density)
  var levels = Map<Tile, F64>(), total = 0.0
  for tied in ranked.chunks_by(cell => cell.density) {
    for cell in tied { levels[cell.tile] = without_float_error(total) }
    for cell in tied { total += cell.probability }
  }

  if total > 1.0 + rounding_allowance { fail GridError.over_one(total) }
  Grid { tiling, levels, total }
}

// The probability that the event was somewhere likelier than this position: 0 at the peak, and
// near 1 far from it. It's none where the grid gives no probability at all.
pub fn Grid.credible_level(self, position: Position) -> F64? {
  @levels.get(@tiling.tile_at(position))
}

// False if the grid was cropped so tightly that part of this credible region is missing.
pub fn Grid.covers(self, region: Probability) -> Bool {
  claim if @total >= region { result }

  @total >= region - rounding_allowance
}

type Ranked { tile: Tile, probability: F64, density: F64 }
type Tile { column: Int, row: Int }
type Tiling { rows: Int } where 1 <= rows <= max_rows

fn Tiling.step(self) -> F64 { 180.0 / F64(@rows) }

// A position on a border belongs to the cell to its north or east, and the north pole to the top
// row.
fn Tiling.tile_at(self, position: Position) -> Tile {
  Tile {
    column: @whole_steps(position.ra) % (2 * @rows),
    row: min(@whole_steps(position.dec + 90.0), @rows - 1),
  }
}

fn Tiling.whole_steps(self, angle: F64) -> Int {
  without_float_error(angle / @step()).floor().to_int() else panic("an angle is at most a turn")
}

// Allows for centers that were rounded, but not for a grid that has another step or origin.
fn Tiling.is_center(self, position: Position) -> Bool {
  [position.ra, position.dec + 90.0].all(
    angle => (angle / @step()).floor_mod(1.0).is_near(0.5, 0.1)
  )
}

fn Tiling.relative_area(self, tile: Tile) -> F64 {
  half_steps_from_equator = (2 * tile.row + 1 - @rows).abs()
  (F64(half_steps_from_equator) * @step() / 2.0).to_radians().cos()
}
