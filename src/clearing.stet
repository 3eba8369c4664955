// Chooses which vehicles to clear each leg of a tree for. One side road may suit light trucks and
// another haulers, so the choice is made leg by leg.
//
// A Condition here stands for the vehicles that it lets through, so a leg that's cleared for
// `closed` is left as it is.
import ./conditions { either, Condition }
import ./work { Work }

// The work to clear a leg for each Condition, by its position.
pub type LegWork = [Work; 4]

// A leg of the tree, which is listed after its parent.
pub data Step {
  parent: Size?,
  work: LegWork,
  access: Condition,  // the vehicles that can already get to its start
  is_stranded: Bool,  // whether it leads to a property that's waiting to be reconnected
}

// Reconnects every stranded property, with the least work.
pub fn everyone(tree: [Step]) -> List<Condition> {
  // At this rate, one property is worth more than all of the work.
  choose(tree, Rate { properties: 1, work: tree.sum(step => step.work_for(:open)) + 1 }, :closed)
}

// Reconnects the most properties for its work, counting the work to clear the trunk for
// `trunk_for`. This is Dinkelbach's method. Choosing by the rate so far improves on it, unless it's
// the best.
pub fn best_rate(tree: [Step], trunk_for: Condition) -> List<Condition> {
  var rate = rate_of(tree, List.filled(tree.size, Condition.open))
  loop {
    chosen = choose(tree, rate, trunk_for)
    next = rate_of(tree, chosen)
    if rate.surplus(next.properties, next.work) <= 0 {
      // The other class may get to all of the same properties without that work on the trunk.
      return everyone(List.filled_by(tree.size, i => Step {
        ..tree[i],
        is_stranded: tree[i].gain(chosen[i]) > 0,
      }))
    }

    rate = next
  }
}

fn Step.work_for(self, cleared_for: Condition) -> Work { @work[Int(cleared_for)] }

fn Step.gain(self, cleared_for: Condition) -> Int {
  if @is_stranded and cleared_for is not :closed { 1 } else { 0 }
}

data Rate { properties: Int, work: Work }

// This is positive if reconnecting that many properties for that work beats this rate.
fn Rate.surplus(self, properties: Int, work: Work) -> i128 {
  properties * @work - @properties * work
}

fn rate_of(tree: [Step], chosen: [Condition]) -> Rate {
  var rate = Rate { properties: 0, work: 0 }
  for i, step in tree {
    rate.properties += step.gain(chosen[i])
    rate.work += step.work_for(chosen[i])
  }

  rate
}

// Makes the choice that has the most surplus over `rate`.
fn choose(tree: [Step], rate: Rate, trunk_for: Condition) -> List<Condition> {
  // A score is a surplus, scaled up so that an extra point for each property only breaks ties.
  scale = tree.size + 1
  (per_property, per_work) = (rate.work * scale + 1, rate.properties * scale)

  // A step has a score for each way to clear it, which includes the best that can follow it.
  var scores = List.filled(tree.size, [i128(0); 4])
  for i, step in reverse tree {
    for way in Condition.all {
      scores[i][Int(way)] += step.gain(way) * per_property - step.work_for(way) * per_work
    }

    parent = step.parent else continue
    for way in Condition.all {
      best = best_way(scores[i], :closed, either(way, step.access))
      scores[parent][Int(way)] += scores[i][Int(best)]
    }
  }

  var chosen = List<Condition>()
  for i, step in tree {
    chosen.push(
      if step.parent is some(parent) {
        best_way(scores[i], :closed, either(chosen[parent], step.access))
      } else {
        best_way(scores[i], trunk_for, step.access)
      }
    )
  }

  chosen
}

// A step is cleared for all of the `needed` vehicles, and for no others but those `arriving` at it.
fn best_way(scores: [i128; 4], needed: Condition, arriving: Condition) -> Condition {
  var best = needed
  if needed is :closed and arriving is :open {
    best = better(scores, better(scores, best, :light_only), :hauler_only)
  }

  better(scores, best, arriving)
}

fn better(scores: [i128; 4], a: Condition, b: Condition) -> Condition {
  if scores[Int(b)] > scores[Int(a)] { b } else { a }
}
