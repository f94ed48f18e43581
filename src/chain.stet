// The bands of the land, from north to south, and what passes between them.
import ./band { Band, News, Orders, Position, is_row_known, join, trade }
import ./land { Land }
import ./reach { Reach }
import ./row { Row, Span }
import ./view { View }

// Whether the bands have `count` rows between them, in order.
pub spec fn is_chain(bands: [Band], count: Int) -> Bool {
  is_chained(bands, count) and bands[0].first == 0
}

spec fn is_chained(bands: [Band], count: Int) -> Bool {
  bands.size > 0
    and bands[bands.size - 1].first + bands[bands.size - 1].rows.size == count
    and (every k in 1..bands.size {
      bands[k].first == bands[k - 1].first + bands[k - 1].rows.size
    })
    and every j in 0..bands.size {
      every k in 0..j { bands[k].first + bands[k].rows.size <= bands[j].first }
    }
}

pub spec fn have_stepped(bands: [Band], orders: Orders, land: Land) -> Bool {
  is_chain(bands, orders.before.size) and every band in bands { band.is_done(orders, land) }
}

pub inline fn step_bands(edit bands: [Band], land: Land, orders: Orders) {
  proved require orders.suit(land) and is_chain(bands, orders.before.size)
  proved require every band in bands {
    band.is_ready(orders.before, land) and band.is_known(orders.reach, [])
  }

  claim have_stepped(bands, orders, land)

  bands.parallel_each((k, edit band) => {
    invariant bands.size == old bands.size and every j, each in bands {
      was = (old bands)[j]
      each.first == was.first
        and each.rows.size == was.rows.size
        and if j < k { each.is_done(orders, land) } else { identical(each, was) }
    }

    band.step(land, orders)
  })
}

// Puts the bands' news together, and their rows.
pub fn gather(bands: [Band], land: Land, orders: Orders) -> (News, ProofOnly<List<View>>) {
  proved require have_stepped(bands, orders, land)
  claim result.1.size == orders.before.size and every band in bands { band.shows(result.1) }
  claim every number, each in result.1 { result.0.tells_of(each, number, orders, land) }
  claim result.1.sum(each => each.held()) + result.0.drained
    == orders.before.sum(each => each.held())
  claim every band in bands { band.is_known(orders.reach, result.0.first_wet) }

  var news = News {}
  spec var views: List<View> = []
  for k, band in bands {
    invariant views.size == if k < bands.size { bands[k].first } else { orders.before.size }
    invariant every j in 0..k {
      bands[j].shows(views) and bands[j].is_known(orders.reach, news.first_wet)
    }

    invariant every number, each in views { news.tells_of(each, number, orders, land) }
    invariant views.sum(each => each.held()) + news.drained + news.sent
      == orders.before[..views.size].sum(each => each.held())

    check_crossing(news.sent, band.news.received)
    spec earlier = news
    news.add(band.news)
    prove every number, each in views { news.tells_of(each, number, orders, land) } by {
      earlier.still_tells(news, each, number, orders, land)
    }

    prove every i, row in band.rows {
      news.tells_of(View.of(row), band.first + i, orders, land)
    } by {
      band.news.still_tells(news, View.of(row), band.first + i, orders, land)
    }

    spec views = views + band.rows.map(row => View.of(row))
  }

  check_crossing(news.sent, 0)
  (news, proof_only(views))
}

// Two neighbors each work out the flows between them. That they get the same is not proved.
fn check_crossing(sent: Int, received: Int) {
  claim sent == received

  if sent != received { panic("what one band sends is what the next receives") }
}

pub fn trade_copies(edit bands: [Band], views: ProofOnly<List<View>>) {
  proved require is_chain(bands, views.size)
  proved require every band in bands { band.shows(views) and band.has_copies(views.size) }
  claim every k, band in bands { band.is_like((old bands)[k]) and band.sees(views) }

  for k in 1..bands.size {
    invariant every j, each in bands {
      each.is_like((old bands)[j])
        and (j >= k or each.sees_above(views))
        and (j >= k - 1 or each.sees_below(views))
        and (j < k or each.has_top_copy())
        and (j < k - 1 or each.has_bottom_copy(views.size))
    }

    trade(edit bands[k - 1], edit bands[k])
  }
}

// Makes sure that the next step works on all that these wet cells can affect. Returns whether
// there's more to work on.
pub fn cover(
  edit reach: Reach,
  edit bands: [Band],
  land: Land,
  positions: [Position],
  views: ProofOnly<List<View>>,
) -> Bool {
  proved require views.size == land.rows + 4
    and every number, each in views { each.ground == land.row(number) }
  proved require every band in bands {
    band.is_ready(views, land) and band.is_known(reach, positions)
  }

  claim reach.stride == old reach.stride and reach.spans.size == old reach.spans.size
  claim reach.includes(old reach)
    and every position in positions { reach.covers(position.0, position.1) }
  claim every k, band in bands {
    band.first == (old bands)[k].first
      and band.rows.size == (old bands)[k].rows.size
      and band.is_ready(views, land)
      and band.is_known(reach, [])
  }

  rows = reach.rows
  var has_grown = false
  for done, (number, column) in positions {
    invariant reach.spans.size == old reach.spans.size and reach.includes(old reach)
    invariant every position in positions[..done] { reach.covers(position.0, position.1) }

    if reach.cover(number, column) { has_grown = true }
  }

  prove every band in bands { band.is_known(reach, []) }
  if reach.rows == rows { return has_grown }

  // A row's flows need the row below it too.
  for done in 0..bands.size {
    invariant every k, band in bands {
      band.first == (old bands)[k].first
        and band.rows.size == (old bands)[k].rows.size
        and band.is_ready(views, land)
        and band.is_known(reach, [])
    }

    bands[done].open(land, Span { from: reach.rows.from, to: reach.rows.to + 1 })
  }

  has_grown
}

pub spec fn are_dealt(rows: [Row], reach: Reach, views: [View]) -> Bool {
  rows.size <= views.size and every number, row in rows {
    identical(View.of(row), views[number]) and is_row_known(row, number, reach, [])
  }
}

pub fn rows_of(take bands: List<Band>, reach: Reach, views: ProofOnly<List<View>>) -> List<Row> {
  proved require is_chain(bands, views.size)
  proved require every band in bands { band.shows(views) and band.is_known(reach, []) }
  claim result.size == views.size and are_dealt(result, reach, views)

  var rows = List<Row>()
  for k, band in take bands {
    invariant rows.size == if k < (old bands).size { (old bands)[k].first } else { views.size }

    rows.append(band.into_rows())
  }

  rows
}

pub fn bands_from(
  take rows: List<Row>,
  firsts: [Size],
  land: Land,
  reach: Reach,
  views: ProofOnly<List<View>>,
) -> List<Band> {
  require firsts.first() == 0
  proved require rows.size == views.size and are_dealt(rows, reach, views)
  claim is_chain(result, views.size)
  claim every band in result { band.is_ready(views, land) and band.is_known(reach, []) }

  var bands = List<Band>()
  for k, first in reverse firsts {
    invariant are_dealt(rows, reach, views) and bands.size == firsts.size - k
    invariant rows.size == if bands.size == 0 { views.size } else { firsts[k] }
    invariant bands.size == 0 or (bands[0].first == rows.size and is_chained(bands, views.size))
    invariant every band in bands {
      band.shows(views) and band.is_at_rest(land.stride) and band.is_known(reach, [])
    }

    bands.insert(0, Band(land, first, rows.split_off(first)))
  }

  spec unjoined = bands
  for k in 1..bands.size {
    invariant bands.size == unjoined.size and every j, each in bands {
      each.is_like(unjoined[j])
        and (j >= k or each.sees_above(views))
        and (j >= k - 1 or each.sees_below(views))
    }

    join(edit bands[k - 1], edit bands[k])
  }

  bands
}
