fn cell(ra: RightAscension, dec: Declination, probability: Probability) -> Cell {
  Cell { ra, dec, probability }
}

fn Grid.level_at(self, ra: RightAscension, dec: Declination) -> F64? {
  @credible_level(Position { ra, dec })
}

test "a position's level is the probability of all likelier cells" {
  grid = Grid(1.0, [
    cell(10.5, 0.5, 0.125),
    cell(11.5, 0.5, 0.5),
    cell(12.5, 0.5, 0.375),
    cell(13.5, 0.5, 0.0),
  ])
  expect grid.level_at(11.9, 0.1) == 0.0
  expect grid.level_at(12.0, 0.0) == 0.5
  expect grid.level_at(10.2, 0.9) == 0.875
  expect grid.level_at(13.5, 0.5) is none
  expect grid.level_at(11.5, 1.0) is none
}

test "cells of 0.6 and 0.3 fill a 90% region" {
  grid = Grid(1.0, [cell(0.5, 0.5, 0.6), cell(1.5, 0.5, 0.3), cell(2.5, 0.5, 0.1)])
  expect grid.level_at(2.5, 0.5) == 0.9
}

test "a position on a border is in the cell to its east" {
  expect Grid(0.1, [cell(197.15, 0.55, 1.0)]).level_at(197.1, 0.55) == 0.0
}

test "a small cell near a pole outranks a large one that holds more" {
  grid = Grid(1.0, [cell(0.5, 0.5, 0.75), cell(0.5, 80.5, 0.25)])
  expect grid.level_at(0.5, 80.5) == 0.0
  expect grid.level_at(0.5, 0.5) == 0.25
}

test "cells that tie share a level, in either hemisphere" {
  grid = Grid(0.1, [cell(0.05, 33.35, 0.25), cell(7.05, -33.35, 0.25), cell(9.05, 0.05, 0.5)])
  expect grid.level_at(0.05, 33.35) == 0.5
  expect grid.level_at(7.05, -33.35) == 0.5
}

test "the poles and right ascension 360 are on the grid" {
  grid = Grid(90.0, [cell(45.0, 45.0, 0.75), cell(315.0, -45.0, 0.25)])
  expect grid.level_at(360.0, 90.0) == 0.0
  expect grid.level_at(359.9, -90.0) == 0.75
}

test "a cropped grid isn't scaled up, and says which regions it covers" {
  grid = Grid(1.0, [cell(0.5, 0.5, 0.5), cell(1.5, 0.5, 0.4)])
  expect grid.level_at(1.5, 0.5) == 0.5
  expect grid.covers(0.9) and not grid.covers(0.95)
  expect not Grid(1.0, []).covers(0.5)
}

test "a grid's total may be off by a hundredth, and no more" {
  grid = Grid(1.0, [cell(0.5, 0.5, 0.9)])
  expect grid.covers(0.909) and not grid.covers(0.911)
  expect Grid(1.0, [cell(0.5, 0.5, 1.0), cell(1.5, 0.5, 0.009)]) succeeds
  expect Grid(1.0, [cell(0.5, 0.5, 1.0), cell(1.5, 0.5, 0.011)]) fails :over_one(_)
}

test "a grid that can't be right is refused" {
  expect Grid(1.0, [cell(10.0, 0.5, 1.0)]) fails :off_center(_)
  expect Grid(1.0, [cell(10.5, 0.25, 1.0)]) fails :off_center(_)
  expect Grid(1.0, [cell(0.5, 0.5, 0.0), cell(0.5, 0.5, 0.5)]) fails :repeated(_)
  expect Grid(1.0, [cell(0.5, 0.5, 0.75), cell(1.5, 0.5, 0.75)]) fails :over_one(_)
}

test "a step has to divide the sky" {
  for step in [0.7, 0.0, -1.0, 360.0, F64.nan()] { expect Step.of(step) is none }
  for step in [0.1, 0.333333, 180.0] { expect Step.of(step) is not none }
}

test "any position can be looked up on any grid" (step: Step, position: Position) {
  expect Grid(step, []).credible_level(position) is none
}

type Percent = Int where 1 <= it <= 19
type Percents = List<Percent> where 1 <= it.size <= 5

fn share(percent: Int) -> Probability { F64(percent) / 100.0 }

fn along_equator(percents: [Int]) -> Grid {
  Grid(1.0, List.filled_by(percents.size, at => cell(F64(at) + 0.5, 0.5, share(percents[at]))))
}

test "levels and totals are what adding in decimals gives" (drawn: Percents) {
  percents = drawn.map(percent => Int(percent))
  grid = along_equator(percents)
  for at, own in percents {
    expect grid.level_at(F64(at) + 0.5, 0.5) == share(percents.filter(other => other > own).sum())
  }

  total = percents.sum()
  expect grid.covers(share(total + 1)) and not grid.covers(share(total + 2))
  expect along_equator(percents + [101 - total]) succeeds
}

type Border = Int where 0 <= it < 1800

test "a cell's southwest corner is in it" (column: Border, row: Border) {
  (ra, dec) = (F64(column) / 10.0, F64(row - 900) / 10.0)
  expect Grid(0.1, [cell(ra + 0.05, dec + 0.05, 1.0)]).level_at(ra, dec) == 0.0
}
