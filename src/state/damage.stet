// Reads and saves the condition of each road, for reports and `undo`.
part of state

// Whether the saved data gives a metre of a road this surface.
pub spec fn State.has(self, road: Road, metre: Int, surface: Surface) -> Bool {
  saved =
    @damaged.row(road.name) else return 0 <= metre < road.length() and surface == conditions.sound
  stretches.has(saved.survey.stretches, metre, surface)
}

pub proof fn one_surface_at_most(state: State, road: Road) {
  claim every metre: Int, a: Surface, b: Surface {
    if state.has(road, metre, a) and state.has(road, metre, b) { a == b }
  }
}

pub spec fn State.stretch_count(self) -> Int {
  @damaged.entries().sum(row => row.1.survey.stretches.size)
}

pub spec fn State.stretches_off(self, road: Road) -> Int {
  @stretch_count() - (@damaged.row(road.name)?.survey.stretches.size else 0)
}

// Whether the road is as an earlier survey had it, except that a span is open.
pub spec fn State.has_only_opened(self, road: Road, span: Span, earlier: Survey) -> Bool {
  every metre: Int, surface: Surface {
    @has(road, metre, surface)
      == if span.covers(metre) {
        surface == conditions.sound
      } else {
        stretches.has(earlier.stretches, metre, surface)
      }
  }
}

pub fn State.survey(self, road: Road) -> Survey {
  claim result.length == road.length()
  claim every metre: Int, surface: Surface {
    stretches.has(result.stretches, metre, surface) == @has(road, metre, surface)
  }

  saved = @damaged.get(road.name) else return Survey(road.length())
  if not saved.fits(road) { panic("the desk only starts on a map that fits its reports") }
  saved.survey
}

pub fn State.surveys(self, map: Shire) -> List<Survey> {
  claim result.size == map.roads.size
  claim every i, road in map.roads {
    every metre: Int, surface: Surface {
      stretches.has(result[i].stretches, metre, surface) == @has(road, metre, surface)
    }
  }

  map.roads.map(road => @survey(road))
}

// Applies a report to a span of the road. Only tests pass the limits.
pub fn State.record(
  edit self,
  road: Road,
  span: Span,
  update: Update,
  limit: Size = max_stretches,
  fix_limit: Size = max_fixes,
) fails Refusal {
  // Each metre of the span is saved as updated, and every other metre keeps its own surface.
  claim if succeeds {
    every metre: Int, surface: Surface {
      @has(road, metre, surface)
        == if span.covers(metre) {
          any was: Surface {
            (old self).has(road, metre, was) and surface == update.applied_to(was)
          }
        } else {
          (old self).has(road, metre, surface)
        }
    }
  }

  claim @differs_only_on(old self, road)

  // A metre leaves its job if it's reported open, and only then.
  claim if succeeds {
    every name: Name, metre: Int, job: Job {
      @is_booked(name, metre, job)
        == ((old self).is_booked(name, metre, job)
          and not (update.opens() and name == road.name and span.covers(metre)))
    }
  }

  // A list that was made before this report is stale, unless the road is just as it was.
  claim @revision > old @revision
    or (@revision == old @revision and every metre: Int, surface: Surface {
      @has(road, metre, surface) == (old self).has(road, metre, surface)
    })

  // A refused report changes nothing, and it's only refused if the desk is all but full.
  claim if fails { identical(self, old self) }
  claim if fails {
    (old self).stretch_count() + 3 > limit
      or (update.opens() and (old self).fix_count() >= fix_limit)
  }

  claim @stretch_count() <= max(limit, (old self).stretch_count())
  claim @stretches_off(road) == (old self).stretches_off(road)

  (before, booked) = (@survey(road), @bookings(road.name))
  var survey = before
  survey.record(span, update)
  left = if update.opens() { booked.without(span) } else { booked }

  // Opening the middle of a booking leaves two.
  if left.list.size > booked.list.size and @fix_count() >= fix_limit { fail Refusal.too_many_fixes }
  @save_survey(road, survey, limit)
  if left != booked { @save_bookings(road.name, left) }
  if survey != before {
    @save_landmarks(road)
    @revision += 1
  }
}

// Brings back the damage that an earlier survey of the road had in a span. Only tests pass `limit`.
pub fn State.restore(
  edit self,
  road: Road,
  span: Span,
  earlier: Survey,
  limit: Size = max_stretches,
) fails Refusal {
  // Each metre of the span is saved with its two surfaces combined, and every other keeps its own.
  claim if succeeds {
    every metre: Int, surface: Surface {
      @has(road, metre, surface)
        == if span.covers(metre) {
          any was: Surface, now: Surface {
            stretches.has(earlier.stretches, metre, was)
              and (old self).has(road, metre, now)
              and surface == conditions.combined(was, now)
          }
        } else {
          (old self).has(road, metre, surface)
        }
    }
  }

  claim @stretch_count() <= max(limit, (old self).stretch_count())
  claim if fails { identical(self, old self) } else { @revision > old @revision }

  // Taking back an opening needs only the room that the road had before it.
  claim if (old self).has_only_opened(road, span, earlier)
      and (old self).stretches_off(road) + earlier.stretches.size <= limit {
    succeeds and every metre: Int, surface: Surface {
      @has(road, metre, surface) == stretches.has(earlier.stretches, metre, surface)
    }
  }

  var survey = @survey(road)
  survey.restore(span, earlier)
  proof stretches.differ_somewhere(survey, earlier)
  @save_survey(road, survey, limit)
  @save_landmarks(road)
  @revision += 1
}

fn State.save_survey(edit self, road: Road, take survey: Survey, limit: Size) fails Refusal {
  if not survey.is_damaged() { return @damaged.remove(road.name) }

  replaced_count = @damaged.get(road.name)?.survey.stretches.size else 0
  saved_count = @damaged.all().to_list().sum(row => row.1.survey.stretches.size)
  if saved_count + survey.stretches.size - replaced_count > limit { fail Refusal.full }
  @damaged.put(road.name, DamagedRoad { start: road.start().name, end: road.end().name, survey })
}
