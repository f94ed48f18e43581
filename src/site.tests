const header = "ncols 4\nnrows 2\nxllcorner 0\nyllcorner 0\ncellsize 10\n"
const heights = header + "1 7 -9999 -9999\n1 1 -9999 -9999\n"

fn breach_at(text: Str) -> Breach {
  place_breach(read_ground(heights), Gap.read(text) else panic("a test's gap is valid"), 200_000)
}

test "a breach cuts high ground and walls down to its sill, and leaves lower ground alone" {
  breach = breach_at("1,15,29,15")
  land = lay_out(read_ground(heights), breach, [], _ => 0.05)
  expect breach.width_metres == 28.0
  expect breach.cells.map(cell => land.ground[land.index(cell)]) == [100_000, 200_000, 200_000]
  expect land.is_wall(Cell { column: 3, row: 0 })
}

test "a breach has to be on the map, beside some ground" {
  expect breach_at("25,1,25,19").cells.size == 2
  expect breach_at("35,1,35,19") fails Mistake { message: "the map has no ground beside it", .. }
  expect breach_at("25,1,25,21") fails Mistake { message: "it's outside the map", .. }
}

test "a roughness grid has to cover the same cells as the ground" {
  frame = read_ground(heights).frame
  values = "0.1 0.1 0.1 0.1 0.1 0.1 0.1 -9999"
  expect read_roughness(header.replace("xllcorner 0", "xllcenter 5.001") + values, frame) succeeds
  for (part, changed) in [
    ("xllcorner 0", "xllcorner 5"),
    ("size 10", "size 11"),
    ("4\nnrows 2", "2\nnrows 4"),
  ] {
    expect read_roughness(header.replace(part, changed) + values, frame) fails Mistake {
      line: none,
      ..,
    }
  }

  expect read_roughness(header + values.replace("0.1", "0"), frame) fails Mistake { line: 6, .. }
}

expect Gap.read("1,2,3") is none and Gap.read("1,2,x,4") is none and Gap.read("1,2,1,2") is none
