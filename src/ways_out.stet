// Keeps a route to a goal for each place that has one, as the roads close and open. A change
// only costs as much as the places whose routes it changes, however large the network is.
import ./routes { Link, Network }

pub type WaysOut {
  pub readonly network: Network,
  pub readonly is_passable: List<Bool>,  // for each road
  tree: Tree,
} where is_passable.size == network.links.size, tree.has_route.size == network.is_goal.size
  claim @tree.is_rooted(@network, @is_passable, [])
  claim @tree.is_settled_but_for(@network, @is_passable, [])
  claim every place, has in @tree.has_route { has == @network.can_escape(@is_passable, place) }

// Each list is for every place. A goal has a route, but no first road.
data Tree { has_route: List<Bool>, first_roads: List<Size?>, lengths: ProofOnly<List<Length>> }

// How long a route is.
spec data Length { roads: Int }

// Whether each route's first road leads to a place with a shorter one, and so to a goal in the
// end. The `loose` roads may lead nowhere.
spec fn Tree.is_rooted(self, network: Network, is_passable: [Bool], loose: [Size]) -> Bool {
  is_passable.size == network.links.size
    and @has_route.size == network.is_goal.size
    and @first_roads.size == @has_route.size
    and @lengths.size == @has_route.size
    and every place, first_road in @first_roads {
      @lengths[place].roads >= 0
        and if first_road is some(road) {
          @has_route[place]
            and not network.is_goal[place]
            and road < network.links.size
            and (network.links[road].from == place or network.links[road].to == place)
            and @lengths[network.links[road].other_end(place)].roads < @lengths[place].roads
            and (loose.has(road)
              or (is_passable[road] and @has_route[network.links[road].other_end(place)]))
        } else {
          @has_route[place] == network.is_goal[place]
        }
    }
}

// Whether only these roads could give a route to a place that has none.
spec fn Tree.is_settled_but_for(
  self,
  network: Network,
  is_passable: [Bool],
  roads: [Size],
) -> Bool {
  is_passable.size == network.links.size
    and @has_route.size == network.is_goal.size
    and every road in 0..network.links.size {
      network.is_settled(is_passable, @has_route, road) or roads.has(road)
    }
}

// Starts with every road passable.
pub fn WaysOut.new(take network: Network) -> WaysOut {
  claim identical(result.network, old network)
  claim every road in result.is_passable { road }

  is_passable = List.filled(network.links.size, true)
  var tree = Tree {
    has_route: network.is_goal,
    first_roads: List.filled(network.is_goal.size, none),
    lengths: proof_only(network.is_goal.map(_ => Length { roads: 0 })),
  }

  _ = tree.spread(network, is_passable, List<Size>.filled_by(is_passable.size, road => road))
  WaysOut { network, is_passable, tree }
}

// Whether each place has a route.
pub fn WaysOut.has_route(self) -> [Bool] { @tree.has_route }

// Returns the places that had no route until now.
pub fn WaysOut.open(edit self, roads: [Size]) -> List<Size> {
  claim identical(@network, old @network)
  claim every road, is_passable in @is_passable {
    is_passable == ((old @is_passable)[road] or roads.has(road))
  }

  claim every place, has in @has_route() {
    has == ((old self).has_route()[place] or result.has(place))
  }

  for road in roads { @is_passable[road] = true }
  @tree.spread(@network, @is_passable, roads)
}

pub fn WaysOut.close(edit self, roads: [Size]) {
  claim identical(@network, old @network)
  claim every road, is_passable in @is_passable {
    is_passable == ((old @is_passable)[road] and not roads.has(road))
  }

  for road in roads { @is_passable[road] = false }
  loose = @tree.cut(@network, @is_passable, roads)
  _ = @tree.spread(@network, @is_passable, loose)
}

// Takes away each route that uses one of the `closed` roads. Returns those, and the roads of the
// places that lost a route, since they may lead to another.
fn Tree.cut(edit self, network: Network, is_passable: [Bool], closed: [Size]) -> List<Size> {
  proved require @is_rooted(network, is_passable, closed)
  proved require @is_settled_but_for(network, is_passable, [])
  claim @is_rooted(network, is_passable, []) and @is_settled_but_for(network, is_passable, result)

  var loose = copy closed, done = 0
  while done < loose.size {
    invariant 0 <= done <= loose.size and @is_rooted(network, is_passable, loose[done..])

    // A place that loses its route adds all of its roads, so no other way out of it is overlooked.
    invariant @is_settled_but_for(network, is_passable, loose)

    road = loose[done]
    done += 1
    link = network.links[road]
    place = if @first_roads[link.from] == road { link.from } else { link.to }
    if @first_roads[place] != road { continue }
    (@has_route[place], @first_roads[place]) = (false, none)
    loose.extend(network.exits[place])
  }

  loose
}

// Gives a route to every place that can have one, by way of these roads, and returns those places.
// It takes the nearest first, since a short route is the least likely to be cut again.
fn Tree.spread(edit self, network: Network, is_passable: [Bool], roads: [Size]) -> List<Size> {
  proved require @is_rooted(network, is_passable, [])
  proved require @is_settled_but_for(network, is_passable, roads)
  claim @is_rooted(network, is_passable, []) and @is_settled_but_for(network, is_passable, [])
  claim every place, has in @has_route { has == network.can_escape(is_passable, place) }
  claim every place, has in @has_route { has == ((old @has_route)[place] or result.has(place)) }

  var waiting =
    roads.filter(road => is_passable[road] and @end_to_join(network.links[road]) is not none)
  var done = 0, gained = List<Size>()
  while done < waiting.size {
    invariant 0 <= done <= waiting.size and @is_rooted(network, is_passable, [])
    invariant @is_settled_but_for(network, is_passable, waiting[done..])
    invariant every place, has in @has_route {
      has == ((old @has_route)[place] or gained.has(place))
    }

    road = waiting[done]
    done += 1
    if not is_passable[road] { continue }
    link = network.links[road]
    place = @end_to_join(link) else continue
    (@has_route[place], @first_roads[place]) = (true, road)
    spec length = Length { roads: @lengths[link.other_end(place)].roads + 1 }
    @lengths = proof_only(@lengths.with_item_at(place, length))
    gained.push(place)
    waiting.extend(network.exits[place])
  }

  prove every place, has in @has_route {
    if has { network.can_escape(is_passable, place) }
  } by {
    route_leads_out(self, network, is_passable, place)
  }

  proof routes.none_is_missed(network, is_passable, @has_route)
  gained
}

// The end of a road that has no route, if its other end has one.
fn Tree.end_to_join(self, link: Link) -> Size? {
  if @has_route[link.from] == @has_route[link.to] { return none }
  if @has_route[link.from] { link.to } else { link.from }
}

proof fn route_leads_out(tree: Tree, network: Network, is_passable: [Bool], place: Int) {
  require tree.is_rooted(network, is_passable, []), tree.has_route.get(place) == true
  claim network.can_escape(is_passable, place)
  decreases tree.lengths[place].roads

  if tree.first_roads[place] is some(road) {
    next = network.links[road].other_end(place)
    route_leads_out(tree, network, is_passable, next)
    routes.one_road_further(network, is_passable, next, place)
  } else {
    routes.goal_escapes(network, is_passable, place)
  }
}
