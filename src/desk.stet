// Carries out requests and returns their replies. Nothing here waits.
//
// The claims here say what each request does, and the rules that they cite are in NOTES.md.
// desk_terms.stet defines their terms, and proofs/desk.stet has the rules that follow from them.
part desk_terms, proofs/desk

import ./bookings { Bookings, Job }
import ./conditions { allows, Condition, Surface, Update, UpdateKind, Vehicle }
import ./protocol { Extent, Report }
import ./refusal { Refusal }
import ./repairs { Goal, Site }
import ./replies
import ./roads { Road }
import ./schedule { ScheduledJob }
import ./shire { Shire }
import ./state { one_surface_at_most, State }
import ./stretches { are_covering, Span, Survey }
import ./units { Name }
import ./work

fn locate(road: Road, extent: Extent) -> Span fails Refusal {
  match extent {
    :whole_road => Span { from: 0, to: road.length() }
    :measured(measurement) => road.locate(measurement)
  }
}

// An `open` or `repaired` report, with the whole road as it was just before.
pub data Opening { road: Name, span: Span, before: Survey }

// What `undo` needs to know of a report that was saved.
pub type SavedReport = opening(Opening) | damage | undone

// `saved` is none if the report changed nothing.
pub data Receipt { reply: Text, saved: SavedReport? }

pub fn report(edit state: State, map: Shire, road: Road, report: Report) -> Receipt fails Refusal {
  // The stretch that was meant gets what was reported, and no other metre changes (rule 3).
  claim if succeeds { has_reported_conditions(old state, state, road, report) }
  claim every span: Span {
    if is_meant(span, road, report.extent) { is_same_outside(old state, state, road, span) }
  }

  claim state.differs_only_on(old state, road)

  // Work on record isn't lost (rule 8), and an estimate isn't ignored.
  claim if is_plain_damage(report) and report.estimate is none {
    is_work_kept(old state, state, road)
  }

  claim if is_plain_damage(report) {
    is_work_lowered_only_from_within(old state, state, road, report.extent)
  }

  claim if succeeds and report.condition is not :open {
    has_share_of_days(old state, state, road, report)
  }

  // Only the metres that are reported open leave their jobs (rule 10).
  claim if succeeds { has_freed_opened_metres(old state, state, road, report) }

  // A saved report ties the road's damage to the marks that it has now, and no other report does.
  claim if succeeds and result.saved is not none {
    state.knows_marks_of(road)
  } else {
    state.landmarks_of(road.name) == (old state).landmarks_of(road.name)
  }

  // It's refused if it means no stretch, and otherwise only if the desk is all but full. A refusal
  // changes nothing (rule 6).
  claim if succeeds {
    any span: Span { is_meant(span, road, report.extent) }
  } else {
    identical(state, old state)
  }

  claim every span: Span {
    if is_meant(span, road, report.extent) and has_room_for(report, old state) { succeeds }
  }

  claim state.stretch_count() <= max(promised_stretches, (old state).stretch_count())

  // The receipt has what `undo` needs.
  claim if succeeds { is_saved_as(result.saved, old state, state, road, report) }
  claim if succeeds and result.saved is some(:opening(opening)) {
    can_take_back(opening, old state, state, road, report.extent)
  }

  proof one_surface_at_most(state, road)
  span = locate(road, report.extent)
  before = snapshot(state, map, road, span)
  update = update_for(report, span, before.survey)
  state.record(road, span, update)
  survey = state.survey(road)
  details = before.readback(state, map, survey, report.condition)
  if survey == before.survey {
    return Receipt { reply: details + "OK no change to {road.name}", saved: none }
  }

  prove if update.opens() { state.has_only_opened(road, span, before.survey) } by {
    prove every metre: Int {
      if span.covers(metre) {
        any was: Surface { stretches.has(before.survey.stretches, metre, was) }
      }
    } by {
      stretches.one_surface_for_each_metre(before.survey, metre)
    }
  }

  proof stretches.differ_somewhere(survey, before.survey)
  saved: SavedReport = if update.opens() {
    :opening(Opening { road: road.name, span, before: before.survey })
  } else {
    :damage
  }

  Receipt { reply: details + "OK saved for {road.name}", saved }
}

fn update_for(report: Report, span: Span, survey: Survey) -> Update {
  kind: UpdateKind = if report.is_set or report.condition is :open {
    :replacement
  } else if report.estimate is none {
    :without_days
  } else if survey.is_one_stretch(span) {
    :days_within_one_stretch
  } else {
    :days_over_several_stretches
  }

  reported = conditions.reported_surface(report.condition, report.estimate, span.length())
  Update { kind, reported }
}

pub fn undo(edit state: State, map: Shire, opening: Opening) -> Text fails Refusal {
  // The stretch gets its damage back, and no other metre changes.
  claim if succeeds and map.road(opening.road) is some(road) {
    has_damage_back(old state, state, road, opening)
  }

  claim if map.road(opening.road) is some(road) {
    is_same_outside(old state, state, road, opening.span) and state.differs_only_on(old state, road)
  }

  // No metre joins or leaves a job (rule 10).
  claim every name: Name, metre: Int, job: Job {
    state.is_booked(name, metre, job) == (old state).is_booked(name, metre, job)
  }

  // It ties the road's damage to the marks that it has now.
  claim if succeeds and map.road(opening.road) is some(road) { state.knows_marks_of(road) }

  // A refusal changes nothing (rule 6), and any other `undo` makes lists stale.
  claim if fails { identical(state, old state) } else { state.revision > (old state).revision }
  claim state.stretch_count() <= max(promised_stretches, (old state).stretch_count())

  road = map.road(opening.road) else panic("a reported road is on the map")
  proof one_surface_at_most(state, road)
  proof stretches.one_surface_at_most(opening.before)
  before = snapshot(state, map, road, opening.span)
  state.restore(road, opening.span, opening.before)
  before.readback(state, map, state.survey(road), none) + "OK undone for {road.name}"
}

// How things stood just before a report or an `undo` on this span, for its readback.
data Snapshot {
  road: read Road,
  span: Span,
  survey: Survey,
  booked: Bookings,
  access: List<Condition>,
}

fn snapshot(state: State, map: Shire, road: Road, span: Span) -> Snapshot {
  from road

  (survey, booked) = (state.survey(road), state.bookings(road.name))
  Snapshot { road, span, survey, booked, access: access(state, map) }
}

// Says what has changed, given the road's survey now. `reported` is none for an `undo`.
fn Snapshot.readback(self, state: State, map: Shire, now: Survey, reported: Condition?) -> Text {
  replies.stretch_changes(@road, @span, reported, @survey, now)
    + job_changes(state, map, @booked.changed_in(@span, @survey, now))
    + replies.access_changes(map, @access, access(state, map))
}

fn job_changes(state: State, map: Shire, jobs: Set<Job>) -> Text {
  if jobs.is_empty() { return "" }
  left = Map.of(scheduled(state, map), each => (each.job.number, each.work))
  jobs.keys()
    .sorted_by(job => job.number)
    .map(job => replies.job_change(job, left.get(job.number)))
    .join("")
}

fn scheduled(state: State, map: Shire) -> List<ScheduledJob> {
  schedule.of(state.surveys(map), state.bookings_by_road(map))
}

pub fn take_stretch(edit state: State, map: Shire, road: Road, extent: Extent, grader: Name) -> Text
    fails Refusal {
  // The new job has exactly the damaged metres of the stretch that was meant.
  claim every span: Span, name: Name, metre: Int, job: Job {
    if succeeds and is_meant(span, road, extent) {
      state.is_booked(name, metre, job)
        == ((old state).is_booked(name, metre, job)
          or (job == Job { number: state.last_job, grader }
            and name == road.name
            and span.covers(metre)
            and any surface: Surface {
              (old state).has(road, metre, surface) and surface.condition is not :open
            }))
    }
  }

  claim state.has_same_roads(old state)
  claim if fails { identical(state, old state) }

  spans = state.survey(road).damage_in(locate(road, extent))
  if spans.is_empty() { fail Refusal.no_damage }
  book(edit state, map, Map.of_pairs([(road.name, spans)]), grader)
}

// A repair that `next` listed, and the revision of the saved data that the list was made from.
pub data Offer { sites: List<Site>, revision: Int }

pub fn take_repair(edit state: State, map: Shire, offer: Offer, grader: Name) -> Text
    fails Refusal {
  // The list is fresh, and the new job has exactly the repair's metres.
  claim if succeeds {
    offer.revision == (old state).revision and every name: Name, metre: Int, job: Job {
      state.is_booked(name, metre, job)
        == ((old state).is_booked(name, metre, job)
          or (job == Job { number: state.last_job, grader }
            and is_in_sites(offer.sites, map, name, metre)))
    }
  }

  claim state.has_same_roads(old state)
  claim if fails { identical(state, old state) }

  if offer.revision != state.revision { fail Refusal.stale }
  book(edit state, map, by_road(offer.sites, map), grader)
}

spec fn is_in_sites(sites: [Site], map: Shire, road: Name, metre: Int) -> Bool {
  any site in sites {
    map.roads.get(site.road)?.name == road and site.span.covers(metre)
  }
}

fn by_road(sites: [Site], map: Shire) -> Map<Name, List<Span>> {
  claim every road: Name, metre: Int {
    (result.get(road) is some(on_road) and are_covering(on_road, metre))
      == is_in_sites(sites, map, road, metre)
  }

  var spans = Map<Name, List<Span>>()
  for site in sites {
    spans.get_or_insert(map.roads[site.road].name, []).push(site.span)
  }

  spans
}

fn book(edit state: State, map: Shire, spans: Map<Name, List<Span>>, grader: Name) -> Text
    fails Refusal {
  job = state.book(spans, grader)
  booked = scheduled(state, map).first_where(each => each.job == job)
    else panic("a new job has some metres")
  replies.job_details(map, booked) + "OK booked job {job.number}"
}

pub fn list_jobs(state: State, map: Shire, goal: Goal) -> Text {
  (surveys, booked) = (state.surveys(map), state.bookings_by_road(map))
  jobs = schedule.of(surveys, booked)
  replies.job_list(map, jobs, schedule.timetable(jobs, booked).arrivals(map, surveys, goal), goal)
}

pub fn list_access(state: State, map: Shire) -> Text {
  replies.access_list(map, access(state, map))
}

fn access(state: State, map: Shire) -> List<Condition> {
  claim result.size == map.properties.size
  claim every i, property in map.properties {
    every vehicle: Vehicle {
      allows(result[i], vehicle) == map.is_connected(state.surveys(map), vehicle, property.name)
    }
  }

  map.access_from_surveys(state.surveys(map))
}
