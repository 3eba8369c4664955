// Chooses which vehicles to clear each leg of a tree for. One side road may suit light trucks and
// another haulers, so the choice is made leg by leg.
import ./conditions { Condition }
import ./plans { Clearance, LegWork }
import ./work { Work }

// A leg of the tree, which is listed after its parent.
pub data Step {
  parent: Size?,
  work: LegWork,
  access: Condition,  // the vehicles that can already get to its start
  is_stranded: Bool,  // whether it leads to a property that's waiting to be reconnected
}

// Reconnects every stranded property, with the least work.
pub fn everyone(tree: [Step]) -> List<Clearance> {
  // At this rate, one property is worth more than all of the work.
  rate = Rate { properties: 1, work: tree.sum(step => step.work_for(:for_both)) + 1 }
  choose(tree, rate, :leave_alone)
}

// Reconnects the most properties for its work, counting at least the work of `on_trunk` for the
// first leg. This is Dinkelbach's method. Choosing by the rate so far improves on it, unless it's
// the best.
pub fn best_rate(tree: [Step], on_trunk: Clearance) -> List<Clearance> {
  var rate = rate_of(tree, List.filled(tree.size, Clearance.for_both))
  loop {
    chosen = choose(tree, rate, on_trunk)
    next = rate_of(tree, chosen)
    if rate.surplus(next.properties, next.work) <= 0 {
      // The other class may get to all of the same properties without that work on the trunk.
      return everyone(List.filled_by(tree.size, i => Step {
        ..tree[i],
        is_stranded: tree[i].gain(chosen[i]) > 0,
      }))
    }

    rate = next
  }
}

fn Step.work_for(self, way: Clearance) -> Work { @work[Int(way)] }

fn Step.gain(self, way: Clearance) -> Int {
  if @is_stranded and way is not :leave_alone { 1 } else { 0 }
}

data Rate { properties: Int, work: Work }

// This is positive if reconnecting that many properties for that work beats this rate.
fn Rate.surplus(self, properties: Int, work: Work) -> i128 {
  properties * @work - @properties * work
}

fn rate_of(tree: [Step], chosen: [Clearance]) -> Rate {
  var rate = Rate { properties: 0, work: 0 }
  for i, step in tree {
    rate.properties += step.gain(chosen[i])
    rate.work += step.work_for(chosen[i])
  }

  rate
}

// Makes the choice that has the most surplus over `rate`.
fn choose(tree: [Step], rate: Rate, on_trunk: Clearance) -> List<Clearance> {
  // A score is a surplus, scaled up so that an extra point for each property only breaks ties.
  scale = tree.size + 1
  (per_property, per_work) = (rate.work * scale + 1, rate.properties * scale)

  // A step has a score for each way to clear it, which includes the best that can follow it.
  var scores = List.filled(tree.size, [i128(0); 4])
  for i, step in reverse tree {
    for way in Clearance.all {
      scores[i][Int(way)] += step.gain(way) * per_property - step.work_for(way) * per_work
    }

    parent = step.parent else continue
    for way in Clearance.all {
      best = best_way(scores[i], :leave_alone, way.plus(step.access))
      scores[parent][Int(way)] += scores[i][Int(best)]
    }
  }

  var chosen = List<Clearance>()
  for i, step in tree {
    chosen.push(
      if step.parent is some(parent) {
        best_way(scores[i], :leave_alone, chosen[parent].plus(step.access))
      } else {
        best_way(scores[i], on_trunk, plans.for_all_of(step.access))
      }
    )
  }

  chosen
}

// A step is cleared for all of the `needed` vehicles, and for no others but those `arriving` at it.
fn best_way(scores: [i128; 4], needed: Clearance, arriving: Clearance) -> Clearance {
  var best = needed
  if needed is :leave_alone and arriving is :for_both {
    best = better(scores, better(scores, best, :for_light), :for_hauler)
  }

  better(scores, best, arriving)
}

fn better(scores: [i128; 4], a: Clearance, b: Clearance) -> Clearance {
  if scores[Int(b)] > scores[Int(a)] { b } else { a }
}
