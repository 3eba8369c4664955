// Chooses which repairs are worth weighing, for one class of vehicle.
//
// A closure may have nobody right behind it, and a long one may only be worth opening together with
// several small washouts further out. So a repair is a branching set of legs, and not a single one.
import ./network { Link, Network }
import ./work { Work }

// What the shire is like for one class of vehicle.
pub data Outlook {
  leg_work: List<Work>,     // the work that would let it through each leg
  is_reached: List<Bool>,   // whether it can get to each place now
  is_stranded: List<Bool>,  // whether each place is a property that's waiting to be reconnected
}

// Whether the vehicle can get to one end of a leg, but not to the other.
fn Outlook.is_frontier(self, link: Link) -> Bool { @is_reached[link.a] != @is_reached[link.b] }

// A leg, and the place that it leads to. `parent` is the position of the branch before it, and a
// trunk has none, since it starts from a place that's reached.
data Branch { leg: Size, place: Size, parent: Size? }

// Returns the legs of each repair that's worth weighing.
pub fn choices(network: Network, outlook: Outlook) -> List<List<Size>> {
  var found = List<List<Size>>()
  for trunks in districts(network, outlook) {
    for trunk in trunks {
      found.push(
        blocked_legs(best_rate(cheapest_routes(network, outlook, trunk), outlook), outlook)
      )
    }

    shared = shared_routes(network, outlook, trunks)
    found.push(blocked_legs(best_rate(shared, outlook), outlook))
    found.push(blocked_legs(shared, outlook))
  }

  found.dedup()
  found
}

// A district is a group of cut-off places with roads between them. This returns the ways into each
// one where a property is stranded.
fn districts(network: Network, outlook: Outlook) -> List<List<Branch>> {
  var found = List<List<Branch>>(), is_seen = List.filled(network.links.size, false)
  for leg, link in network.links {
    if is_seen[leg] or not outlook.is_frontier(link) { continue }
    place = if outlook.is_reached[link.a] { link.b } else { link.a }
    tree = cheapest_routes(network, outlook, Branch { leg, place, parent: none })
    trunks = tree.flat_map(branch => trunks_to(network, outlook, branch.place))
    for trunk in trunks { is_seen[trunk.leg] = true }
    if tree.any(branch => outlook.is_stranded[branch.place]) { found.push(trunks) }
  }

  found
}

fn trunks_to(network: Network, outlook: Outlook, place: Size) -> List<Branch> {
  network.legs_at[place]
    .filter(leg => outlook.is_frontier(network.links[leg]))
    .map(leg => Branch { leg, place, parent: none })
}

fn blocked_legs(branches: [Branch], outlook: Outlook) -> List<Size> {
  branches.map(branch => branch.leg).filter(leg => outlook.leg_work[leg] > 0)
}

// This is Dinkelbach's method. Pruning to the rate so far improves on it, unless it's the best.
fn best_rate(tree: [Branch], outlook: Outlook) -> List<Branch> {
  var rate = rate_of(tree, outlook)
  loop {
    kept = prune(tree, outlook, rate)
    next = rate_of(kept, outlook)
    if rate.surplus(next.properties, next.work) <= 0 { return kept }
    rate = next
  }
}

// `work` is for the whole route so far, and `leg_work` is for its last leg.
data Lead { work: Work, leg_work: Work, branch: Branch }

// Passable legs win a tie, or two ways into the same open stretch could both be repaired.
fn Lead.is_before(self, other: Lead) -> Bool {
  (@work, @leg_work, @branch.leg) < (other.work, other.leg_work, other.branch.leg)
}

// Finds the route with the least work to each cut-off place beyond `trunk`, by Dijkstra's method.
// Each branch is listed after its parent. The graph library's costs are too narrow to hold a Work.
fn cheapest_routes(network: Network, outlook: Outlook, trunk: Branch) -> List<Branch> {
  var tree = List<Branch>(), is_done = copy outlook.is_reached, leads = Heap<Lead>()
  leads.push(Lead { work: 0, leg_work: 0, branch: trunk }, Lead.is_before)
  while leads.pop(Lead.is_before) is some(Lead { work, branch, .. }) {
    if is_done[branch.place] { continue }
    is_done[branch.place] = true
    for leg in network.legs_at[branch.place] {
      next = Branch { leg, place: network.links[leg].other_end(branch.place), parent: tree.size }
      if is_done[next.place] { continue }
      leg_work = outlook.leg_work[leg]
      leads.push(Lead { work: work + leg_work, leg_work, branch: next }, Lead.is_before)
    }

    tree.push(branch)
  }

  tree
}

// The last leg of a route to a place, and the work for all of it that isn't in the tree yet.
data Approach { work: Work, leg: Size, place: Size }

fn Approach.is_before(self, other: Approach) -> Bool { (@work, @leg) < (other.work, other.leg) }

// Joins up all of a district's stranded properties, always taking next the one that needs the least
// further work. So neighbours share a way in, and a long closure is left if there's a way in on
// each side of it. This is Takahashi and Matsuyama's method, which is too slow to run for each
// trunk.
fn shared_routes(network: Network, outlook: Outlook, trunks: [Branch]) -> List<Branch> {
  var tree = List<Branch>(), positions = Map<Size, Size>()
  var best = Map<Size, Approach>(), approaches = Heap<Approach>()
  for Branch { leg, place, .. } in trunks {
    approaches.push(Approach { work: outlook.leg_work[leg], leg, place }, Approach.is_before)
  }

  while approaches.pop(Approach.is_before) is some(approach) {
    if outlook.is_reached[approach.place] or positions.has(approach.place) { continue }
    if best.get(approach.place) is some(known) and known.work <= approach.work { continue }
    best[approach.place] = approach
    if not outlook.is_stranded[approach.place] {
      go_on_from(network, outlook, approach.place, approach.work, edit approaches)
      continue
    }

    var route = List<Approach>(), from = approach.place
    while not positions.has(from) and best.get(from) is some(step) {
      route.push(step)
      from = network.links[step.leg].other_end(from)
    }

    for Approach { leg, place, .. } in reverse route {
      tree.push(Branch { leg, place, parent: positions.get(network.links[leg].other_end(place)) })
      positions[place] = tree.size - 1
      go_on_from(network, outlook, place, 0, edit approaches)
    }
  }

  tree
}

fn go_on_from(
  network: Network,
  outlook: Outlook,
  from: Size,
  work: Work,
  edit approaches: Heap<Approach>,
) {
  for leg in network.legs_at[from] {
    place = network.links[leg].other_end(from)
    approaches.push(Approach { work: work + outlook.leg_work[leg], leg, place }, Approach.is_before)
  }
}

data Rate { properties: Int, work: Work }

// This is positive if reconnecting that many properties for that work beats this rate.
fn Rate.surplus(self, properties: Int, work: Work) -> i128 {
  properties * @work - @properties * work
}

fn rate_of(branches: [Branch], outlook: Outlook) -> Rate {
  Rate {
    properties: branches.count(branch => outlook.is_stranded[branch.place]),
    work: branches.sum(branch => outlook.leg_work[branch.leg]),
  }
}

// Keeps each branch that at least matches `rate` together with what's kept beyond it.
fn prune(tree: [Branch], outlook: Outlook, rate: Rate) -> List<Branch> {
  var surplus = tree.map(branch => {
    rate.surplus(
      if outlook.is_stranded[branch.place] { 1 } else { 0 },
      outlook.leg_work[branch.leg],
    )
  })

  for i, branch in reverse tree {
    if branch.parent is some(parent) and surplus[i] > 0 { surplus[parent] += surplus[i] }
  }

  var kept = List<Branch>(), is_kept = List.filled(tree.size, false)
  for i, branch in tree {
    is_kept[i] = surplus[i] >= 0 and (branch.parent.map(parent => is_kept[parent]) else true)
    if is_kept[i] { kept.push(branch) }
  }

  kept
}
