// Takes out of a plan whatever it can do without. A plan is made on a tree of routes, so it can't
// see that a vehicle would get round one of its stretches by a road that isn't in the tree.
import ./branches { Outlook }
import ./conditions { allows, both, Condition, Vehicle }
import ./groups { Groups }
import ./network { Link, Network }
import ./plans { Clearance, LegWork, Plan }
import ./work { Work }

// `passable` has the vehicles that a leg would let through, after each Clearance.
data LegChoices { link: Link, work: LegWork, passable: [Condition; 4] }

// `spots` has an item for each place and vehicle, and the stranded properties' are marked. Two are
// together if that vehicle can drive between them, and town's are together from the start.
pub type Trimmer { town: Size, legs: List<LegChoices>, spots: Groups }

fn spot(place: Size, vehicle: Vehicle) -> Size { 2 * place + Int(vehicle) }
fn place_of(spot: Size) -> Size { spot / 2 }

pub fn Trimmer.new(network: Network, outlook: Outlook) -> Trimmer {
  counted = outlook.access[network.town]
  var trimmer = Trimmer {
    town: spot(network.town, :light),
    legs: List.filled_by(network.links.size, leg => {
      choices_for(network.links[leg], outlook.leg_work[leg], counted)
    }),
    spots: Groups(
      List.filled_by(2 * outlook.is_stranded.size, i => outlook.is_stranded[place_of(i)])
    ),
  }

  trimmer.spots.join(trimmer.town, spot(network.town, :hauler))
  for leg in 0..network.links.size { trimmer.clear(leg, :leave_alone) }
  trimmer
}

// All damage takes work, so a vehicle gets through if clearing the leg for it too would add none.
fn choices_for(link: Link, work: LegWork, counted: Condition) -> LegChoices {
  var passable = [Condition.closed; 4]
  for way in Clearance.all {
    passable[Int(way)] = both(
      counted,
      conditions.passable_by(
        light: work[Int(way.plus(:light_only))] == work[Int(way)],
        hauler: work[Int(way.plus(:hauler_only))] == work[Int(way)],
      ),
    )
  }

  LegChoices { link, work, passable }
}

// The result reconnects the same properties, and needs every stretch that it still repairs. Where
// either of two legs could go, the one with more work does.
pub fn Trimmer.trim(edit self, take plan: Plan) -> Plan {
  var legs = List.filled_by(plan.size, leg => Size(leg)).filter(leg => @work_on(leg, plan[leg]) > 0)
  legs.sort_by(leg => -@work_on(leg, plan[leg]))
  @trim_legs(legs, edit plan)
  plan
}

fn Trimmer.work_on(self, leg: Size, way: Clearance) -> Work { @legs[leg].work[Int(way)] }

// Trims these legs in turn, given that the rest of the plan has been cleared. Each is judged with
// all of the others cleared. Going by halves does that in n log n joins, where a new search for
// each leg would be too slow on a large map.
fn Trimmer.trim_legs(edit self, legs: [Size], edit plan: Plan) {
  decreases legs.size

  if legs.size < 2 {
    for leg in legs { plan[leg] = @least_way(leg, plan[leg]) }
    return
  }

  (first, second) = (legs[..legs.size / 2], legs[legs.size / 2..])
  checkpoint = @spots.checkpoint()
  for leg in second { @clear(leg, plan[leg]) }
  @trim_legs(first, edit plan)
  @spots.undo_to(checkpoint)

  for leg in first { @clear(leg, plan[leg]) }
  @trim_legs(second, edit plan)
  @spots.undo_to(checkpoint)
}

fn Trimmer.clear(edit self, leg: Size, way: Clearance) {
  (link, passable) = (@legs[leg].link, @legs[leg].passable[Int(way)])
  for vehicle in Vehicle.all {
    if allows(passable, vehicle) { @spots.join(spot(link.a, vehicle), spot(link.b, vehicle)) }
  }
}

// Finds the part of the planned work on a leg that's quickest, and still reconnects everyone.
fn Trimmer.least_way(edit self, leg: Size, planned: Clearance) -> Clearance {
  (checkpoint, passable) = (@spots.checkpoint(), @legs[leg].passable[Int(planned)])
  var least = planned
  for way in Clearance.all {
    if way.opens(passable) or @work_on(leg, way) >= @work_on(leg, least) { continue }
    @clear(leg, way)
    if not Vehicle.all.any(vehicle => allows(passable, vehicle) and @is_needed(leg, vehicle)) {
      least = way
    }

    @spots.undo_to(checkpoint)
  }

  least
}

// Whether letting the vehicle through this leg would reconnect a property.
fn Trimmer.is_needed(self, leg: Size, vehicle: Vehicle) -> Bool {
  (a, b) = (spot(@legs[leg].link.a, vehicle), spot(@legs[leg].link.b, vehicle))
  if @is_reached(a) == @is_reached(b) { return false }
  @spots.any_marked_with(if @is_reached(a) { b } else { a }, beyond => {
    not Vehicle.all.any(any_vehicle => @is_reached(spot(place_of(beyond), any_vehicle)))
  })
}

fn Trimmer.is_reached(self, at: Size) -> Bool { @spots.are_together(at, @town) }
