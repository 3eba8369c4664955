// Finds the repairs that could be started now, and ranks them.
import ./branches { Outlook }
import ./conditions { allows, Condition, Vehicle }
import ./ranking { Job, Ranking }
import ./shire { Shire }
import ./stretches { Span, Stretch, Survey }
import ./work { Days }

// Which properties count as stranded: those that no vehicle can reach, or that this one can't.
pub type Goal = any_vehicle | only(Vehicle)

pub data Site { road: Size, span: Span }

// A property, by its position in the shire's list, and the vehicles that a repair lets reach it.
pub data Reconnection { property: Size, access: Condition }

pub data Repair { sites: List<Site>, days: Days, reconnected: List<Reconnection> }
pub data Advice { stranded_count: Size, repairs: List<Repair> }

fn Goal.is_met_by(self, access: Condition) -> Bool {
  match self {
    :any_vehicle => access is not :closed
    :only(vehicle) => allows(access, vehicle)
  }
}

// The shire as it is now. `legs` has each leg's condition, `pieces` has its stretches, and `access`
// has the vehicles that can get to each place.
type Situation {
  map: read Shire,
  goal: Goal,
  legs: List<Condition>,
  pieces: List<List<Stretch>>,
  access: List<Condition>,
}

// Each repair is judged against the roads as they are now, as if it were the only one done.
pub fn advise(map: Shire, surveys: [Survey], goal: Goal) -> Advice {
  // No repair is listed above one that reconnects more per day, or more at the same rate.
  claim every j, lower in result.repairs {
    every upper in result.repairs[..j] {
      ranking.may_rank_above(upper.reconnected.size, upper.days, lower.reconnected.size, lower.days)
    }
  }

  legs = map.leg_conditions(surveys)
  pieces = map.legs.map(leg => surveys[leg.road].between(leg.from, leg.to))
  situation = Situation { map, goal, legs, pieces, access: map.network.access(legs) }

  var best = Ranking()
  match goal {
    :any_vehicle => for vehicle in Vehicle.all { situation.offer_jobs(vehicle, edit best) }
    :only(vehicle) => situation.offer_jobs(vehicle, edit best)
  }

  situation.advice(best)
}

fn Situation.advice(self, best: Ranking) -> Advice {
  proved require every job in best.offered {
    @properties_for(job.vehicle, job.legs) == job.properties
  }

  // The repairs are the ranked jobs, one for one.
  claim result.repairs.size == best.jobs.size
  claim every i, job in best.jobs {
    result.repairs[i].days == job.days
      and result.repairs[i].reconnected.map(each => each.property) == job.properties
  }

  Advice {
    stranded_count: @map.properties.count(property => @is_stranded(property.place)),
    repairs: best.jobs.map(job => @repair(job)),
  }
}

fn Situation.repair(self, job: Job) -> Repair {
  Repair { sites: @sites(job), days: job.days, reconnected: @reconnected_by(job.vehicle, job.legs) }
}

fn Situation.is_stranded(self, place: Size) -> Bool { not @goal.is_met_by(@access[place]) }

// The stretches that have to be repaired before a vehicle can travel a leg.
fn Situation.obstacles(self, leg: Size, vehicle: Vehicle) -> List<Stretch> {
  @pieces[leg].filter(piece => not allows(piece.surface.condition, vehicle))
}

// Offers up to two jobs for each place where the vehicle is stopped on its way out of town.
fn Situation.offer_jobs(self, vehicle: Vehicle, edit best: Ranking) {
  proved require every job in best.offered {
    @properties_for(job.vehicle, job.legs) == job.properties
  }

  claim every job in best.offered { @properties_for(job.vehicle, job.legs) == job.properties }

  outlook = @outlook(vehicle)
  for first_leg, link in @map.network.links {
    if not outlook.is_frontier(link) { continue }
    choices = branches.beyond(@map.network, outlook, first_leg) else continue
    best.offer(@job(vehicle, choices.best_rate, outlook))
    if choices.everyone != choices.best_rate {
      best.offer(@job(vehicle, choices.everyone, outlook))
    }
  }
}

fn Situation.job(self, vehicle: Vehicle, legs: [Size], outlook: Outlook) -> Job {
  days = work.days(legs.sum(leg => outlook.leg_work[leg]))
  Job { vehicle, legs, days, properties: @properties_for(vehicle, legs) }
}

fn Situation.properties_for(self, vehicle: Vehicle, legs: [Size]) -> List<Size> {
  @reconnected_by(vehicle, legs).map(each => each.property)
}

fn Situation.outlook(self, vehicle: Vehicle) -> Outlook {
  var is_stranded = List.filled(@access.size, false)
  for property in @map.properties { is_stranded[property.place] = @is_stranded(property.place) }

  Outlook {
    leg_work: List.filled_by(
      @legs.size,
      leg => @obstacles(leg, vehicle).sum(piece => piece.work()),
    ),
    is_reached: @access.map(access => allows(access, vehicle)),
    is_stranded,
  }
}

// This searches the whole shire again, since a repair for one vehicle may also help the other.
fn Situation.reconnected_by(self, vehicle: Vehicle, repaired_legs: [Size]) -> List<Reconnection> {
  var legs = copy @legs
  for leg in repaired_legs { legs[leg] = once_repaired(@pieces[leg], vehicle) }

  var reconnected = List<Reconnection>()
  for property, access in @map.access(legs) {
    if @is_stranded(@map.properties[property].place) and @goal.is_met_by(access) {
      reconnected.push(Reconnection { property, access })
    }
  }

  reconnected
}

// A leg's condition once whatever stops this vehicle has been opened, and the rest left as it is.
fn once_repaired(pieces: [Stretch], vehicle: Vehicle) -> Condition {
  stretches.condition_along(pieces.filter(piece => allows(piece.surface.condition, vehicle)))
}

// Lists a job's stretches in the map's order, and joins those that touch.
fn Situation.sites(self, job: Job) -> List<Site> {
  var sites = List<Site>()
  for leg in job.legs.sorted() {
    road = @map.legs[leg].road
    for piece in @obstacles(leg, job.vehicle) {
      if sites.last() is some(last) and last.road == road and last.span.to == piece.span.from {
        sites[sites.size - 1].span = Span { from: last.span.from, to: piece.span.to }
      } else {
        sites.push(Site { road, span: piece.span })
      }
    }
  }

  sites
}
