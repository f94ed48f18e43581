// What the proofs of the vector loops say about one block of a row, which begins at `first`.
part of sweep

spec fn is_block_in(first: Int, a: [Level], b: [Level], c: [Level], d: [Level]) -> Bool {
  0 <= first and first + block < min(min(a.size, b.size), min(c.size, d.size))
}

// Whether these are the depths at its east faces, and then at its south ones.
spec fn is_measured(
  depths: Depths<2 * block>,
  first: Int,
  ground: [Level],
  next_ground: [Level],
  surface: [Level],
  next_surface: [Level],
) -> Bool {
  is_block_in(first, ground, next_ground, surface, next_surface)
    and every i in first..first + block {
      depths.is_of(i - first, face_depth(ground[i], surface[i], ground[i + 1], surface[i + 1]))
        and depths.is_of(
          block + i - first,
          face_depth(ground[i], surface[i], next_ground[i], next_surface[i]),
        )
    }
}

// Whether its cells can spare these flows, which are in the same order.
spec fn is_spared(
  flows: [Flow; 2 * block],
  first: Int,
  ground: [Level],
  next_ground: [Level],
  surface: [Level],
  next_surface: [Level],
) -> Bool {
  is_block_in(first, ground, next_ground, surface, next_surface)
    and every i in first..first + block {
      face.can_spare(flows[i - first], surface[i], surface[i + 1], max(ground[i], ground[i + 1]))
        and face.can_spare(
          flows[block + i - first],
          surface[i],
          next_surface[i],
          max(ground[i], next_ground[i]),
        )
    }
}

proof fn clear_block_is_spared(
  flows: [Flow; 2 * block],
  both: Faces<2 * block>,
  depths: Depths<2 * block>,
  free: Free<2 * block>,
  first: Int,
  number: Int,
  before: [View],
  rule: Rule,
  land: Land,
) {
  require rule.suits(before, land), rule.can_skip_limits, 0 <= number < before.size - 1

  spec row = before[number]
  spec next = before[number + 1]

  require is_measured(depths, first, row.ground, next.ground, row.surface, next.surface)
  require every k in 0..block {
    identical(both.fall[k], F32(row.surface[first + k] - row.surface[first + k + 1]))
      and identical(both.fall[block + k], F32(row.surface[first + k] - next.surface[first + k]))
  }

  require every k in 0..2 * block {
    free.is_of(k, depths, rule.pace)
      and not faces.is_near_limit(free.flow[k] * free.per_depth[k], free.push[k], both.fall[k])
      and flows[k] == rounded(free.flow[k])
  }

  claim is_spared(flows, first, row.ground, next.ground, row.surface, next.surface)

  (pace, deepest, top) = (rule.pace, rule.deepest, land.highest_ground)
  prove every i in first..first + block {
    face.can_spare(
      flows[i - first],
      row.surface[i],
      row.surface[i + 1],
      max(row.ground[i], row.ground[i + 1]),
    )
  } by {
    prove row.depth(i) <= deepest and row.depth(i + 1) <= deepest
    faces.clear_face_can_spare(
      both,
      depths,
      free,
      i - first,
      row.ground[i],
      row.surface[i],
      row.ground[i + 1],
      row.surface[i + 1],
      pace,
      deepest,
      top,
    )
  }

  prove every i in first..first + block {
    face.can_spare(
      flows[block + i - first],
      row.surface[i],
      next.surface[i],
      max(row.ground[i], next.ground[i]),
    )
  } by {
    prove row.depth(i) <= deepest and next.depth(i) <= deepest
    faces.clear_face_can_spare(
      both,
      depths,
      free,
      block + i - first,
      row.ground[i],
      row.surface[i],
      next.ground[i],
      next.surface[i],
      pace,
      deepest,
      top,
    )
  }
}

// Whether a cell's depth has gone into its lane of each of these.
spec fn is_counted(
  deepest: [u32; block],
  at_mark: [u32; block],
  lane: Int,
  depth: Int,
  mark: Int,
) -> Bool {
  0 <= lane < block and depth <= deepest[lane] and (depth < mark or at_mark[lane] != 0)
}
