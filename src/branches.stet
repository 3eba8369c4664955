// Chooses how far to go on repairing beyond a blocked leg, for one class of vehicle.
//
// A closure may have nobody right behind it, and a long one may only be worth opening together with
// several small washouts further out. So a repair is a branching set of legs, and not a single one.
import ./network { Link, Network }
import ./work { Work }

// What the shire is like for one class of vehicle.
pub data Outlook {
  leg_work: List<Work>,     // the work that would let it through each leg
  is_reached: List<Bool>,   // whether it can get to each place now
  is_stranded: List<Bool>,  // whether each place is a property that's waiting to be reconnected
}

// Whether the vehicle can get to one end of a leg, but not to the other.
pub fn Outlook.is_frontier(self, link: Link) -> Bool { @is_reached[link.a] != @is_reached[link.b] }

// A leg, and the place that it leads to. `parent` is the position of the branch before it.
data Branch { leg: Size, place: Size, parent: Size? }

// Two sets of legs to repair, which may be the same: the one that reconnects the most properties
// for its work, and the one that reconnects them all.
pub data Choices { best_rate: List<Size>, everyone: List<Size> }

// Both choices start with `first_leg`. There are none if there's nobody to reconnect that way.
pub fn beyond(network: Network, outlook: Outlook, first_leg: Size) -> Choices? {
  require outlook.is_frontier(network.links[first_leg]), outlook.leg_work[first_leg] > 0

  link = network.links[first_leg]
  place = if outlook.is_reached[link.a] { link.b } else { link.a }
  tree = cheapest_routes(network, outlook, Branch { leg: first_leg, place, parent: none })
  if not tree.any(branch => outlook.is_stranded[branch.place]) { return none }

  // At this rate one property is worth more than all of the work, so only dead ends are dropped.
  everyone = prune(tree, outlook, Rate { properties: 1, work: rate_of(tree, outlook).work + 1 })
  Choices {
    best_rate: blocked_legs(best_rate(tree, outlook), outlook),
    everyone: blocked_legs(everyone, outlook),
  }
}

fn blocked_legs(branches: [Branch], outlook: Outlook) -> List<Size> {
  branches.map(branch => branch.leg).filter(leg => outlook.leg_work[leg] > 0)
}

// This is Dinkelbach's method. Pruning to the rate so far improves on it, unless it's the best.
fn best_rate(tree: [Branch], outlook: Outlook) -> List<Branch> {
  var rate = rate_of(tree, outlook)
  loop {
    kept = prune(tree, outlook, rate)
    next = rate_of(kept, outlook)
    if rate.surplus(next.properties, next.work) <= 0 { return kept }
    rate = next
  }
}

// `work` is for the whole route so far, and `leg_work` is for its last leg.
data Lead { work: Work, leg_work: Work, branch: Branch }

// Passable legs win a tie, or two ways into the same open stretch could both be repaired.
fn Lead.is_before(self, other: Lead) -> Bool {
  (@work, @leg_work, @branch.leg) < (other.work, other.leg_work, other.branch.leg)
}

// Finds the route with the least work to each cut-off place beyond `trunk`, by Dijkstra's method.
// Each branch is listed after its parent. The graph library's costs are too narrow to hold a Work.
fn cheapest_routes(network: Network, outlook: Outlook, trunk: Branch) -> List<Branch> {
  var tree = List<Branch>(), is_done = copy outlook.is_reached, leads = Heap<Lead>()
  leads.push(Lead { work: 0, leg_work: 0, branch: trunk }, Lead.is_before)
  while leads.pop(Lead.is_before) is some(Lead { work, branch, .. }) {
    if is_done[branch.place] { continue }
    is_done[branch.place] = true
    for leg in network.legs_at[branch.place] {
      next = Branch { leg, place: network.links[leg].other_end(branch.place), parent: tree.size }
      if is_done[next.place] { continue }
      leg_work = outlook.leg_work[leg]
      leads.push(Lead { work: work + leg_work, leg_work, branch: next }, Lead.is_before)
    }

    tree.push(branch)
  }

  tree
}

data Rate { properties: Int, work: Work }

// This is positive if reconnecting that many properties for that work beats this rate.
fn Rate.surplus(self, properties: Int, work: Work) -> i128 {
  properties * @work - @properties * work
}

fn rate_of(branches: [Branch], outlook: Outlook) -> Rate {
  Rate {
    properties: branches.count(branch => outlook.is_stranded[branch.place]),
    work: branches.sum(branch => outlook.leg_work[branch.leg]),
  }
}

// Keeps the trunk, and each branch that at least matches `rate` together with what's kept beyond
// it.
fn prune(tree: [Branch], outlook: Outlook, rate: Rate) -> List<Branch> {
  var surplus = tree.map(branch => {
    rate.surplus(
      if outlook.is_stranded[branch.place] { 1 } else { 0 },
      outlook.leg_work[branch.leg],
    )
  })

  for i, branch in reverse tree {
    if branch.parent is some(parent) and surplus[i] > 0 { surplus[parent] += surplus[i] }
  }

  var kept = List<Branch>(), is_kept = List.filled(tree.size, false)
  for i, branch in tree {
    is_kept[i] = if branch.parent is some(parent) {
      is_kept[parent] and surplus[i] >= 0
    } else {
      true
    }

    if is_kept[i] { kept.push(branch) }
  }

  kept
}
