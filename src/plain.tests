import ./land { Cell, Patch }

const metre = 100_000

fn land_of(columns: Size, rows: Size, n: F64, ground: fn(Cell) -> Int) -> Land {
  Land(columns, rows, 30.0, [], cell => Patch { ground: Level(ground(cell)), roughness: n })
}

fn poured(land: Land, depth: fn(Cell) -> Int) -> Water {
  var surface = copy land.ground
  for row in 0..land.rows {
    for column in 0..land.columns {
      edit level = surface[land.index(Cell { column, row })]
      level = Level(level + depth(Cell { column, row }))
    }
  }

  Water.still(surface)
}

fn after(steps: Size, step_ms: Int, land: Land, take start: Water) -> Water {
  var water = start
  for _ in 0..steps { water = step(land, water, Pace(30.0, step_ms, step_ms)) }
  water
}

fn depth_at(land: Land, water: Water, column: Size, row: Size) -> Int {
  at = land.index(Cell { column, row })
  water.surface[at] - land.ground[at]
}

test "ripples one cell long die out in deep, smooth water" {
  land = land_of(6, 6, 0.01, _ => 0)
  start =
    poured(land, cell => 4 * metre + if (cell.column + cell.row) % 2 == 0 { 5000 } else { -5000 })
  water = after(300, face.stable_step(30.0, 405_000), land, start)
  for row in 0..6 {
    for column in 0..6 {
      expect (depth_at(land, water, column, row) - 4 * metre).abs() < 100
    }
  }
}

test "a tower of water on rough ground settles to one level" {
  land = land_of(4, 4, 0.2, _ => 0)
  start = poured(land, cell => if cell == Cell { column: 1, row: 1 } { 8 * metre } else { 0 })
  water = after(1000, face.stable_step(30.0, 8 * metre), land, start)
  for row in 0..4 {
    for column in 0..4 {
      expect (depth_at(land, water, column, row) - metre / 2).abs() < 100
    }
  }
}

test "a lake over uneven ground stays exactly still" {
  land = land_of(5, 5, 0.03, cell => (cell.column * 7 + cell.row * 3) % 5 * metre)
  start = poured(land, cell => max(250_000 - Int(land.ground[land.index(cell)]), 0))
  expect after(20, 2000, land, start) == start
}

test "a ridge holds the water back, even one that only touches at its corners" {
  land = land_of(6, 6, 0.03, cell => if cell.column + cell.row == 5 { 2 * metre } else { 0 })
  start = poured(land, cell => if cell.column + cell.row < 3 { 2 * metre } else { 0 })
  water = after(300, 3000, land, start)
  expect depth_at(land, water, 4, 0) > 0
  for row in 0..6 {
    for column in 5 - row..6 { expect depth_at(land, water, column, row) == 0 }
  }
}

test "a flood spreads in a circle" {
  land = land_of(31, 31, 0.1, _ => 0)
  start = poured(land, cell => {
    if (cell.column - 15).abs() <= 1 and (cell.row - 15).abs() <= 1 { 6 * metre } else { 0 }
  })

  water = after(500, face.stable_step(30.0, 6 * metre), land, start)

  // All of these are five cells from the middle.
  east = depth_at(land, water, 20, 15)
  expect east > metre / 10
  expect depth_at(land, water, 10, 15) == east and depth_at(land, water, 15, 20) == east
  expect (depth_at(land, water, 19, 18) - east).abs() < east / 50
}
