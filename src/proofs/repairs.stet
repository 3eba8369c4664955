// Why repairing a plan's sites, metre by metre, gives the legs that the desk searched.
part of repairs

// Whether a vehicle could travel a leg, once the plan has been carried out.
spec fn Situation.would_allow(self, plan: [Clearance], leg: Int, vehicle: Vehicle) -> Bool {
  0 <= leg < @pieces.size and every piece in @pieces[leg] {
    allows(piece.surface.condition, vehicle) or opens(plan, leg, piece.surface)
  }
}

spec fn opens(plan: [Clearance], leg: Int, surface: Surface) -> Bool {
  0 <= leg < plan.size and plan[leg].opens(surface.condition)
}

// Whether each leg is like that on these surveys.
spec fn Situation.is_cleared(self, plan: [Clearance], after: [Survey]) -> Bool {
  after.size == @map.roads.size and every i, leg in @map.legs {
    every vehicle: Vehicle {
      after[leg.road].lets_through(vehicle, leg.from, leg.to) == @would_allow(plan, i, vehicle)
    }
  }
}

// Whether a metre of a road is on this leg, and would be opened to clear it.
spec fn Situation.is_obstacle(
  self,
  leg: Size,
  clearance: Clearance,
  road: Int,
  metre: Int,
) -> Bool {
  leg < @pieces.size and @map.legs[leg].road == road and any piece in @pieces[leg] {
    piece.span.covers(metre) and clearance.opens(piece.surface.condition)
  }
}

spec fn Situation.are_sites_of(self, sites: [Site], plan: [Clearance]) -> Bool {
  every road: Int, metre: Int {
    is_at_site(sites, road, metre)
      == any leg, clearance in plan { @is_obstacle(leg, clearance, road, metre) }
  }
}

proof fn sites_clear_legs(now: Situation, plan: [Clearance], sites: [Site], after: [Survey]) {
  require now.are_sites_of(sites, plan), is_repaired(now.surveys, sites, after)

  claim now.is_cleared(plan, after)

  prove every i, leg in now.map.legs {
    every vehicle: Vehicle {
      after[leg.road].lets_through(vehicle, leg.from, leg.to) == now.would_allow(plan, i, vehicle)
    }
  } by {
    sites_clear_leg(now, plan, sites, after, i, vehicle)
  }
}

proof fn sites_clear_leg(
  now: Situation,
  plan: [Clearance],
  sites: [Site],
  after: [Survey],
  i: Size,
  vehicle: Vehicle,
) {
  require now.are_sites_of(sites, plan), is_repaired(now.surveys, sites, after)
  require i < now.map.legs.size

  claim after[now.map.legs[i].road].lets_through(vehicle, now.map.legs[i].from, now.map.legs[i].to)
    == now.would_allow(plan, i, vehicle)

  leg = now.map.legs[i]
  prove every metre: Int, surface: Surface {
    if has(now.pieces[i], metre, surface) {
      is_at_site(sites, leg.road, metre) == opens(plan, i, surface)
    }
  } by {
    obstacle_at(now, i, metre, surface)
  }

  prove every piece in now.pieces[i] { has(now.pieces[i], piece.span.from, piece.surface) }
}

proof fn obstacle_at(now: Situation, leg: Size, metre: Int, surface: Surface) {
  require leg < now.pieces.size, has(now.pieces[leg], metre, surface)

  claim every other: Size, clearance: Clearance {
    now.is_obstacle(other, clearance, now.map.legs[leg].road, metre)
      == (other == leg and clearance.opens(surface.condition))
  }

  // A metre is on just one leg, and has just one surface.
  shire.one_leg_for_each_metre(now.map, leg, metre)
  stretches.one_surface_for_each_metre(now.surveys[now.map.legs[leg].road], metre)
}
