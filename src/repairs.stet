// Finds the repairs that could be started now, and ranks them.
part proofs/repairs

import ./branches { Outlook, Routes, Search }
import ./conditions { allows, open_only_to, Condition, Surface, Vehicle }
import ./plans { Clearance, LegWork, Plan }
import ./ranking { Candidate, Ranking }
import ./shire { Shire }
import ./stretches { has, Span, Stretch, Survey }
import ./trimming { Trimmer }
import ./work { Days }

// Which properties count as stranded: those that no vehicle can reach, or that this one can't.
pub type Goal = any_vehicle | only(Vehicle)

pub data Site { road: Size, span: Span }

// A property, by its position in the shire's list, and the vehicles that a repair lets reach it.
pub data Reconnection { property: Size, access: Condition }

pub data Repair { sites: List<Site>, days: Days, reconnected: List<Reconnection> }

fn Goal.is_met_by(self, access: Condition) -> Bool {
  match self {
    :any_vehicle => access is not :closed
    :only(vehicle) => allows(access, vehicle)
  }
}

// Leaves out a vehicle that's no use for this goal.
fn Goal.counted_in(self, access: Condition) -> Condition {
  match self {
    :any_vehicle => access
    :only(vehicle) => if allows(access, vehicle) { open_only_to(vehicle) } else { :closed }
  }
}

// Whether a vehicle that counts for this goal can travel the whole way to a property.
pub spec fn Goal.is_met_at(self, property: Size, map: Shire, surveys: [Survey]) -> Bool {
  property < map.properties.size and any vehicle: Vehicle {
    (self is :any_vehicle or self == :only(vehicle))
      and map.is_connected(surveys, vehicle, map.properties[property].name)
  }
}

// Whether these are exactly the properties that are stranded `before` and not `after`, each with
// the vehicles that can then reach it.
spec fn are_reconnected(
  listed: [Reconnection],
  goal: Goal,
  map: Shire,
  before: [Survey],
  after: [Survey],
) -> Bool {
  (every property in 0..map.properties.size {
    listed.any(each => each.property == property)
      == (not goal.is_met_at(property, map, before) and goal.is_met_at(property, map, after))
  })
    and (every i in 1..listed.size { listed[i - 1].property < listed[i].property })
    and every each in listed {
      each.property < map.properties.size and every vehicle: Vehicle {
        allows(each.access, vehicle)
          == map.is_connected(after, vehicle, map.properties[each.property].name)
      }
    }
}

// Whether `after` has every metre of these sites open, and is otherwise the same as `before`.
pub spec fn is_repaired(before: [Survey], sites: [Site], after: [Survey]) -> Bool {
  after.size == before.size and every road in 0..before.size {
    every metre: Int, surface: Surface {
      has(after[road].stretches, metre, surface)
        == if is_at_site(sites, road, metre) {
          surface == conditions.sound
        } else {
          has(before[road].stretches, metre, surface)
        }
    }
  }
}

pub spec fn is_at_site(sites: [Site], road: Int, metre: Int) -> Bool {
  any site in sites { site.road == road and site.span.covers(metre) }
}

pub spec fn are_damaged(sites: [Site], surveys: [Survey]) -> Bool {
  every road: Int, metre: Int {
    if is_at_site(sites, road, metre) {
      0 <= road < surveys.size and surveys[road].is_damaged_at(metre)
    }
  }
}

// The shire as it is now. `legs` has each leg's condition, `pieces` has its stretches, and `access`
// has the vehicles that can get to each place.
type Situation {
  map: read Shire,
  surveys: [Survey],
  goal: Goal,
  legs: List<Condition>,
  pieces: List<List<Stretch>>,
  access: List<Condition>,
}
  claim @map.are_leg_conditions(@legs, @surveys)
  claim @pieces.size == @map.legs.size and every i, leg in @map.legs {
    every metre: Int, surface: Surface {
      has(@pieces[i], metre, surface)
        == (leg.from <= metre < leg.to and has(@surveys[leg.road].stretches, metre, surface))
    }
  }
  claim every i, property in @map.properties {
    property.place < @access.size
      and @goal.is_met_by(@access[property.place]) == @goal.is_met_at(i, @map, @surveys)
  }

fn Situation.new(map: Shire, surveys: [Survey], goal: Goal) -> Situation {
  claim identical(result.map, map) and result.surveys == surveys and result.goal == goal

  legs = map.leg_conditions(surveys)
  pieces = map.legs.map(leg => surveys[leg.road].between(leg.from, leg.to))
  proof shire.routes_are_trips(map, legs, surveys)
  Situation { map, surveys, goal, legs, pieces, access: map.network.access(legs) }
}

// Each repair is judged against these surveys, as if it were the only one done.
pub fn advise(map: Shire, surveys: [Survey], goal: Goal) -> List<Repair> {
  // No repair is listed above one that reconnects more per day, or more at the same rate.
  claim every j, lower in result {
    every upper in result[..j] {
      ranking.may_rank_above(upper.reconnected.size, upper.days, lower.reconnected.size, lower.days)
    }
  }

  // Opening a repair's sites reconnects exactly the properties that it names.
  claim every repair in result {
    every after: List<Survey> {
      if is_repaired(surveys, repair.sites, after) {
        are_reconnected(repair.reconnected, goal, map, surveys, after)
      }
    }
  }

  // Every metre that it lists is damaged.
  claim every repair in result { are_damaged(repair.sites, surveys) }

  situation = Situation(map, surveys, goal)
  network = map.network
  outlook = situation.outlook()
  var best = Ranking()
  match goal {
    :only(vehicle) =>
      situation.offer_candidates(Search { network, outlook, vehicle }, none, edit best)
    :any_vehicle => for vehicle in Vehicle.all {
      // A plan starts where its own class is stopped, but it may be quicker to let the other class
      // through from further back. With no loop, one of the two is the least work.
      other_routes = Routes(Search { network, outlook, vehicle: vehicle.other() })
      situation.offer_candidates(Search { network, outlook, vehicle }, other_routes, edit best)
    }
  }

  situation.advice(best)
}

fn Situation.advice(self, best: Ranking) -> List<Repair> {
  proved require every candidate in best.offered {
    @properties_for(candidate.plan) == candidate.properties
  }

  // The repairs are the ranked candidates, one for one.
  claim result.size == best.listed.size
  claim every i, candidate in best.listed {
    result[i].days == candidate.days
      and result[i].reconnected.map(each => each.property) == candidate.properties
  }

  best.listed.map(candidate => @repair(candidate))
}

fn Situation.repair(self, candidate: Candidate) -> Repair {
  claim every after: List<Survey> {
    if is_repaired(@surveys, result.sites, after) {
      are_reconnected(result.reconnected, @goal, @map, @surveys, after)
    }
  }

  claim are_damaged(result.sites, @surveys)

  sites = @sites(candidate.plan)
  prove every after: List<Survey> {
    if is_repaired(@surveys, sites, after) { @is_cleared(candidate.plan, after) }
  } by {
    sites_clear_legs(self, candidate.plan, sites, after)
  }

  Repair { sites, days: candidate.days, reconnected: @reconnected_by(candidate.plan) }
}

fn Situation.is_stranded(self, place: Size) -> Bool { not @goal.is_met_by(@access[place]) }

// The stretches that have to be repaired to clear a leg.
fn Situation.obstacles(self, leg: Size, clearance: Clearance) -> List<Stretch> {
  @pieces[leg].filter(piece => clearance.opens(piece.surface.condition))
}

// Offers each plan that the search finds, or else one for the same properties along `other_routes`,
// if that takes less work.
fn Situation.offer_candidates(self, search: Search, other_routes: Routes?, edit best: Ranking) {
  proved require every candidate in best.offered {
    @properties_for(candidate.plan) == candidate.properties
  }

  claim every candidate in best.offered { @properties_for(candidate.plan) == candidate.properties }

  outlook = search.outlook
  var trimmer = Trimmer(@map.network, outlook)
  for district in search.districts() {
    for plan in @shortlist(search.plans_for(district), outlook) {
      var candidate = @candidate(trimmer.trim(plan), outlook)
      if other_routes is some(routes) {
        rerouted = routes.plan_for(candidate.properties.map(each => @map.properties[each].place))
        if outlook.work_for(rerouted) < outlook.work_for(candidate.plan) {
          candidate = @candidate(trimmer.trim(rerouted), outlook)
        }
      }

      best.offer(candidate)
    }
  }
}

// A district may have thousands of large plans, which would take too long to trim. So this keeps
// only as many as could be listed. Trimming loses no property and adds no work, so they'll still
// rank above the rest.
fn Situation.shortlist(self, found: [Plan], outlook: Outlook) -> List<Plan> {
  if found.size <= ranking.max_listed { return found }
  var best = Ranking()
  for plan in found { best.offer(@candidate(plan, outlook)) }
  best.listed.map(candidate => candidate.plan)
}

fn Situation.candidate(self, plan: Plan, outlook: Outlook) -> Candidate {
  Candidate { plan, days: work.days(outlook.work_for(plan)), properties: @properties_for(plan) }
}

fn Situation.properties_for(self, plan: Plan) -> List<Size> {
  @reconnected_by(plan).map(each => each.property)
}

fn Situation.outlook(self) -> Outlook {
  var is_stranded = List.filled(@access.size, false)
  for property in @map.properties { is_stranded[property.place] = @is_stranded(property.place) }

  Outlook {
    leg_work: List.filled_by(@legs.size, leg => @leg_work(leg)),
    access: @access.map(access => @goal.counted_in(access)),
    is_stranded,
  }
}

fn Situation.leg_work(self, leg: Size) -> LegWork {
  var totals: LegWork = [0; 4]
  for clearance in Clearance.all {
    totals[Int(clearance)] = @obstacles(leg, clearance).sum(piece => piece.work())
  }

  totals
}

// This searches the whole shire again, since a repair may also open routes that weren't planned.
fn Situation.reconnected_by(self, plan: Plan) -> List<Reconnection> {
  claim every after: List<Survey> {
    if @is_cleared(plan, after) { are_reconnected(result, @goal, @map, @surveys, after) }
  }

  legs = @legs_once_cleared(plan)
  access = @map.access_from_legs(legs)
  prove every after: List<Survey> {
    if @is_cleared(plan, after) {
      every i, property in @map.properties {
        every other: Vehicle {
          allows(access[i], other) == @map.is_connected(after, other, property.name)
        }
      }
    }
  } by {
    shire.routes_are_trips(@map, legs, after)
  }

  @gains(access)
}

fn Situation.legs_once_cleared(self, plan: Plan) -> List<Condition> {
  require plan.size == @legs.size

  claim result.size == @legs.size
  claim every i, condition in result {
    every vehicle: Vehicle { allows(condition, vehicle) == @would_allow(plan, i, vehicle) }
  }

  prove every pieces in @pieces {
    every piece in pieces { has(pieces, piece.span.from, piece.surface) }
  }

  List.filled_by(@legs.size, leg => {
    if plan[leg] is :leave_alone { @legs[leg] } else { once_cleared(@pieces[leg], plan[leg]) }
  })
}

// The properties that would no longer be stranded, if each had this access.
fn Situation.gains(self, access_after: [Condition]) -> List<Reconnection> {
  require access_after.size == @map.properties.size

  claim every property, access in access_after {
    result.any(each => each.property == property)
      == (not @goal.is_met_at(property, @map, @surveys) and @goal.is_met_by(access))
  }

  claim every i in 1..result.size { result[i - 1].property < result[i].property }
  claim every each in result { access_after.get(each.property) == each.access }

  var reconnected = List<Reconnection>()
  for property, access in access_after {
    invariant every each in reconnected {
      each.property < property and access_after[each.property] == each.access
    }

    if @is_stranded(@map.properties[property].place) and @goal.is_met_by(access) {
      reconnected.push(Reconnection { property, access })
    }
  }

  reconnected
}

// A leg's condition once its obstacles have been opened, and the rest left as it is.
fn once_cleared(pieces: [Stretch], clearance: Clearance) -> Condition {
  claim every vehicle: Vehicle {
    allows(result, vehicle) == every piece in pieces {
      allows(piece.surface.condition, vehicle) or clearance.opens(piece.surface.condition)
    }
  }

  stretches.condition_along(pieces.filter(piece => not clearance.opens(piece.surface.condition)))
}

// Lists a plan's stretches in the map's order, and joins those that touch.
fn Situation.sites(self, plan: Plan) -> List<Site> {
  claim @are_sites_of(result, plan)

  var sites = List<Site>()
  for leg, clearance in plan {
    invariant @are_sites_of(sites, plan[..leg])

    add_sites(edit sites, @map.legs[leg].road, @obstacles(leg, clearance))
  }

  sites
}

fn add_sites(edit sites: List<Site>, road: Size, pieces: [Stretch]) {
  claim every other: Int, metre: Int {
    is_at_site(sites, other, metre)
      == (is_at_site(old sites, other, metre)
        or (other == road and pieces.any(piece => piece.span.covers(metre))))
  }

  for piece in pieces {
    if sites.last() is some(last) and last.road == road and last.span.to == piece.span.from {
      sites[sites.size - 1].span = Span { from: last.span.from, to: piece.span.to }
    } else {
      sites.push(Site { road, span: piece.span })
    }
  }
}
