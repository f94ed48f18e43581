// Water is counted in whole units. One unit is a layer 0.01 mm deep over one cell, so a height and
// an amount of water are the same kind of number.

pub const units_per_metre = 100_000

// No surface ever rises above this height, which is 10 km. A cell whose ground is this high has no
// room for water, and that's how a wall is stored.
pub const ceiling = 1_000_000_000

// A height above the datum, of the ground or of the water's surface.
pub type Level = i32 where -100_000_000 <= it <= ceiling

pub type Depth = i32 where 0 <= it <= 1_100_000_000

// Seconds since the breach.
pub type Seconds = i32 where it >= 0

pub const level_range = "from -500 to 9000 m"

// Returns the nearest level, or none for a height that no land has. So a mark for missing data that
// a file doesn't declare, such as -999, can't become a pit that swallows the flood.
pub fn level_of(metres: F64) -> Level? {
  claim if result is some(level) { level < ceiling }

  units = try (metres * F64(units_per_metre)).round().to_int(-50_000_000, 900_000_000)
  Level(units)
}

pub fn metres(units: Int) -> F64 { F64(units) / F64(units_per_metre) }

expect level_of(3.25) == 325_000 and level_of(-0.000_014) == -1
expect level_of(-500.0) == -50_000_000 and level_of(9000.0) == 900_000_000
expect level_of(-999.0) is none and level_of(9000.01) is none and level_of(F64.nan()) is none
