// Why repairing a job's sites, metre by metre, gives the legs that the desk searched.
part of repairs

// Whether a vehicle could travel a leg, once whatever stops `cleared_for` on these legs is opened.
spec fn Situation.would_allow(
  self,
  cleared_for: Vehicle,
  legs: [Size],
  leg: Int,
  vehicle: Vehicle,
) -> Bool {
  0 <= leg < @pieces.size and every piece in @pieces[leg] {
    allows(piece.surface.condition, vehicle)
      or (legs.has(leg) and not allows(piece.surface.condition, cleared_for))
  }
}

// Whether each leg is like that on these surveys.
spec fn Situation.is_cleared(self, cleared_for: Vehicle, legs: [Size], after: [Survey]) -> Bool {
  after.size == @map.roads.size and every i, leg in @map.legs {
    every vehicle: Vehicle {
      after[leg.road].lets_through(vehicle, leg.from, leg.to)
        == @would_allow(cleared_for, legs, i, vehicle)
    }
  }
}

// Whether a metre of a road is on this leg, and stops the vehicle.
spec fn Situation.is_obstacle(self, leg: Size, vehicle: Vehicle, road: Int, metre: Int) -> Bool {
  leg < @pieces.size and @map.legs[leg].road == road and any piece in @pieces[leg] {
    piece.span.covers(metre) and not allows(piece.surface.condition, vehicle)
  }
}

spec fn Situation.are_sites_of(self, sites: [Site], vehicle: Vehicle, legs: [Size]) -> Bool {
  every road: Int, metre: Int {
    is_at_site(sites, road, metre) == any leg in legs { @is_obstacle(leg, vehicle, road, metre) }
  }
}

proof fn sites_clear_legs(now: Situation, job: Job, sites: [Site], after: [Survey]) {
  require now.are_sites_of(sites, job.vehicle, job.legs), is_repaired(now.surveys, sites, after)

  claim now.is_cleared(job.vehicle, job.legs, after)

  prove every i, leg in now.map.legs {
    every vehicle: Vehicle {
      after[leg.road].lets_through(vehicle, leg.from, leg.to)
        == now.would_allow(job.vehicle, job.legs, i, vehicle)
    }
  } by {
    sites_clear_leg(now, job, sites, after, i, vehicle)
  }
}

proof fn sites_clear_leg(
  now: Situation,
  job: Job,
  sites: [Site],
  after: [Survey],
  i: Size,
  vehicle: Vehicle,
) {
  require now.are_sites_of(sites, job.vehicle, job.legs), is_repaired(now.surveys, sites, after)
  require i < now.map.legs.size

  claim after[now.map.legs[i].road].lets_through(vehicle, now.map.legs[i].from, now.map.legs[i].to)
    == now.would_allow(job.vehicle, job.legs, i, vehicle)

  leg = now.map.legs[i]
  prove every metre: Int, surface: Surface {
    if has(now.pieces[i], metre, surface) {
      is_at_site(sites, leg.road, metre)
        == (job.legs.has(i) and not allows(surface.condition, job.vehicle))
    }
  } by {
    obstacle_at(now, job.vehicle, i, metre, surface)
  }

  prove every piece in now.pieces[i] { has(now.pieces[i], piece.span.from, piece.surface) }
}

proof fn obstacle_at(now: Situation, vehicle: Vehicle, leg: Size, metre: Int, surface: Surface) {
  require leg < now.pieces.size, has(now.pieces[leg], metre, surface)

  claim every other: Size {
    now.is_obstacle(other, vehicle, now.map.legs[leg].road, metre)
      == (other == leg and not allows(surface.condition, vehicle))
  }

  // A metre is on just one leg, and has just one surface.
  shire.one_leg_for_each_metre(now.map, leg, metre)
  stretches.one_surface_for_each_metre(now.surveys[now.map.legs[leg].road], metre)
}
