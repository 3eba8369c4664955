// Chooses which repairs are worth weighing, along the routes that suit one class of vehicle.
//
// A closure may have nobody right behind it, and a long one may only be worth opening together with
// several small washouts further out. So a repair is a branching set of legs, and not a single one.
import ./clearing { Step }
import ./conditions { allows, Condition, Vehicle }
import ./network { Link, Network }
import ./plans { Clearance, LegWork, Plan }
import ./work { Work }

// What the shire is like, which is the same whichever class routes are found for.
pub data Outlook {
  leg_work: List<LegWork>,
  access: List<Condition>,  // the vehicles that can get to each place now, of those that count
  is_stranded: List<Bool>,  // whether each place is a property that's waiting to be reconnected
}

pub fn Outlook.work_for(self, plan: Plan) -> Work {
  var total: Work = 0
  for leg, clearance in plan { total += @leg_work[leg][Int(clearance)] }
  total
}

// A search for routes to the places that one class can't reach.
pub data Search { network: read Network, outlook: read Outlook, vehicle: Vehicle }

fn Search.is_reached(self, place: Size) -> Bool { allows(@outlook.access[place], @vehicle) }

// The work that would let the vehicle through a leg.
fn Search.work_on(self, leg: Size) -> Work { @outlook.leg_work[leg][Int(plans.for_only(@vehicle))] }

// Whether the vehicle can get to one end of a leg, but not to the other.
fn Search.is_frontier(self, link: Link) -> Bool { @is_reached(link.a) != @is_reached(link.b) }

// A leg, and the place that it leads to. `parent` is the position of the branch before it, and a
// trunk has none, since it starts from a place that's reached.
data Branch { leg: Size, place: Size, parent: Size? }

// A group of cut-off places with roads between them. The trunks are the ways into it.
pub type District { trunks: List<Branch> }

// The plans that are worth weighing: the best rate from each way in, and then the best rate and
// everyone by routes that are shared.
pub fn Search.plans_for(self, district: District) -> List<Plan> {
  var found = List<Plan>()
  for trunk in district.trunks {
    tree = @cheapest_routes([trunk])
    best = clearing.best_rate(@steps(tree, @outlook.is_stranded), plans.for_only(@vehicle))
    found.push(@by_leg(tree, best))
  }

  shared = @shared_routes(district.trunks)
  shared_steps = @steps(shared, @outlook.is_stranded)
  found.push(@by_leg(shared, clearing.best_rate(shared_steps, :leave_alone)))
  found.push(@by_leg(shared, clearing.everyone(shared_steps)))
  found.dedup()
  found
}

fn Search.steps(self, tree: [Branch], is_wanted: [Bool]) -> List<Step> {
  tree.map(branch => Step {
    parent: branch.parent,
    work: @outlook.leg_work[branch.leg],
    access: @outlook.access[@network.links[branch.leg].other_end(branch.place)],
    is_stranded: is_wanted[branch.place],
  })
}

fn Search.by_leg(self, tree: [Branch], by_branch: [Clearance]) -> Plan {
  var plan = List.filled(@network.links.size, Clearance.leave_alone)
  for i, branch in tree { plan[branch.leg] = by_branch[i] }
  plan
}

// The districts where a property is stranded.
pub fn Search.districts(self) -> List<District> {
  var found = List<District>(), is_seen = List.filled(@network.links.size, false)
  for leg, link in @network.links {
    if is_seen[leg] or not @is_frontier(link) { continue }
    place = if @is_reached(link.a) { link.b } else { link.a }
    tree = @cheapest_routes([Branch { leg, place, parent: none }])
    trunks = tree.flat_map(branch => @trunks_to(branch.place))
    for trunk in trunks { is_seen[trunk.leg] = true }
    if tree.any(branch => @outlook.is_stranded[branch.place]) { found.push(District { trunks }) }
  }

  found
}

fn Search.trunks_to(self, place: Size) -> List<Branch> {
  @network.legs_at[place]
    .filter(leg => @is_frontier(@network.links[leg]))
    .map(leg => Branch { leg, place, parent: none })
}

// `work` is for the whole route so far, and `leg_work` is for its last leg.
data Lead { work: Work, leg_work: Work, branch: Branch }

// Passable legs win a tie, or two ways into the same open stretch could both be repaired.
fn Lead.is_before(self, other: Lead) -> Bool {
  (@work, @leg_work, @branch.leg) < (other.work, other.leg_work, other.branch.leg)
}

// Finds the route with the least work to each cut-off place beyond `trunks`, by Dijkstra's method.
// Each branch is listed after its parent. The graph library's costs are too narrow to hold a Work.
fn Search.cheapest_routes(self, trunks: [Branch]) -> List<Branch> {
  var tree = List<Branch>(), leads = Heap<Lead>()
  var is_done = @outlook.access.map(access => allows(access, @vehicle))
  for trunk in trunks {
    leg_work = @work_on(trunk.leg)
    leads.push(Lead { work: leg_work, leg_work, branch: trunk }, Lead.is_before)
  }

  while leads.pop(Lead.is_before) is some(Lead { work, branch, .. }) {
    if is_done[branch.place] { continue }
    is_done[branch.place] = true
    for leg in @network.legs_at[branch.place] {
      next = Branch { leg, place: @network.links[leg].other_end(branch.place), parent: tree.size }
      if is_done[next.place] { continue }
      leg_work = @work_on(leg)
      leads.push(Lead { work: work + leg_work, leg_work, branch: next }, Lead.is_before)
    }

    tree.push(branch)
  }

  tree
}

// One class's cheapest route to each place that it can't reach, from wherever it's stopped.
// `positions` has each such place's branch.
pub type Routes { search: Search, tree: List<Branch>, positions: Map<Size, Size> }

pub fn Routes.new(search: Search) -> Routes {
  tree = search.cheapest_routes(search.districts().flat_map(district => district.trunks))
  var positions = Map<Size, Size>()
  for i, branch in tree { positions[branch.place] = i }
  Routes { search, tree, positions }
}

// Reconnects these stranded places with the least work along the routes, for whichever classes.
pub fn Routes.plan_for(self, places: [Size]) -> Plan {
  // This runs for every repair, so it leaves out the branches that lead elsewhere.
  var tree = List<Branch>(), kept_at = List<Size?>.filled(@tree.size, none)
  var is_wanted = List.filled(@search.outlook.is_stranded.size, false)
  for place in places {
    is_wanted[place] = true
    last = @positions.get(place) else panic("a stranded property has a road to town")
    var route = List<Size>(), at: Size? = last
    while at is some(i) and kept_at[i] is none {
      route.push(i)
      at = @tree[i].parent
    }

    for i in reverse route {
      parent = if @tree[i].parent is some(before) { kept_at[before] } else { none }
      kept_at[i] = tree.size
      tree.push(Branch { ..@tree[i], parent })
    }
  }

  @search.by_leg(tree, clearing.everyone(@search.steps(tree, is_wanted)))
}

// The last leg of a route to a place, and the work for all of it that isn't in the tree yet.
data Approach { work: Work, leg: Size, place: Size }

fn Approach.is_before(self, other: Approach) -> Bool { (@work, @leg) < (other.work, other.leg) }

// Joins up all of a district's stranded properties, always taking next the one that needs the least
// further work. So neighbours share a way in, and a long closure is left if there's a way in on
// each side of it. This is Takahashi and Matsuyama's method, which is too slow to run for each
// trunk.
fn Search.shared_routes(self, trunks: [Branch]) -> List<Branch> {
  var tree = List<Branch>(), positions = Map<Size, Size>()
  var best = Map<Size, Approach>(), approaches = Heap<Approach>()
  for Branch { leg, place, .. } in trunks {
    approaches.push(Approach { work: @work_on(leg), leg, place }, Approach.is_before)
  }

  while approaches.pop(Approach.is_before) is some(approach) {
    if @is_reached(approach.place) or positions.has(approach.place) { continue }
    if best.get(approach.place) is some(known) and known.work <= approach.work { continue }
    best[approach.place] = approach
    if not @outlook.is_stranded[approach.place] {
      @go_on_from(approach.place, approach.work, edit approaches)
      continue
    }

    var route = List<Approach>(), from = approach.place
    while not positions.has(from) and best.get(from) is some(step) {
      route.push(step)
      from = @network.links[step.leg].other_end(from)
    }

    for Approach { leg, place, .. } in reverse route {
      tree.push(Branch { leg, place, parent: positions.get(@network.links[leg].other_end(place)) })
      positions[place] = tree.size - 1
      @go_on_from(place, 0, edit approaches)
    }
  }

  tree
}

fn Search.go_on_from(self, from: Size, work: Work, edit approaches: Heap<Approach>) {
  for leg in @network.legs_at[from] {
    place = @network.links[leg].other_end(from)
    approaches.push(Approach { work: work + @work_on(leg), leg, place }, Approach.is_before)
  }
}
