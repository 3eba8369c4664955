// The best few repairs, in order of properties reconnected per day of work.
import ./plans { Plan }
import ./work { Days }

pub const max_listed = 10

// A repair that's being weighed. The properties are positions in the shire's list.
pub data Candidate { plan: Plan, days: Days, properties: List<Size> } where days > 0

pub type Ranking {
  pub readonly listed: List<Candidate> = [],
  pub readonly offered: ProofOnly<List<Candidate>> = proof_only([]),
}
  // No candidate is listed above one that reconnects more properties per day, or more at the same
  // rate.
  claim every i in 0..@listed.size {
    every j in i + 1..@listed.size { is_as_good(@listed[i], @listed[j]) }
  }

  // It lists up to ten of the candidates that were offered, and no two for the same properties. The
  // claims write ten out, so that they'd catch a slip in `max_listed`.
  claim @listed.size <= 10 and every candidate in @listed { @offered.has(candidate) }
  claim every i in 0..@listed.size {
    every j in i + 1..@listed.size { @listed[i].properties != @listed[j].properties }
  }

  // No candidate is left out without a reason, so the best one never is.
  claim every candidate in @offered {
    has_as_quick(@listed, candidate) or has_ten_as_good(@listed, candidate)
  }

spec fn has_as_quick(listed: [Candidate], candidate: Candidate) -> Bool {
  any other in listed {
    other.properties == candidate.properties and other.days <= candidate.days
  }
}

spec fn has_ten_as_good(listed: [Candidate], candidate: Candidate) -> Bool {
  listed.size == 10 and every other in listed { is_as_good(other, candidate) }
}

spec fn is_as_good(a: Candidate, b: Candidate) -> Bool {
  opaque

  claim if a.properties == b.properties and a.days <= b.days { result }

  may_rank_above(a.properties.size, a.days, b.properties.size, b.days)
}

// Whether it's more properties per day than the other, or else as many at the same rate.
pub spec fn may_rank_above(count: Int, days: Days, other_count: Int, other_days: Days) -> Bool {
  lead = count * other_days.units - other_count * days.units
  lead > 0 or (lead == 0 and count >= other_count)
}

pub proof fn first_is_best(ranking: Ranking) {
  claim every candidate in ranking.offered {
    ranking.listed.size > 0 and is_as_good(ranking.listed[0], candidate)
  }
}

pub fn Ranking.new() -> Ranking {
  claim result.offered == []

  Ranking {}
}

// Of two candidates that reconnect the same properties, only the quicker is listed.
pub fn Ranking.offer(edit self, take candidate: Candidate) {
  claim @offered == old @offered + [old candidate]

  @offered = proof_only(@offered + [candidate])
  if @listed.any(
    other => other.properties == candidate.properties and other.days <= candidate.days
  ) {
    return
  }

  if @listed.find_where(other => other.properties == candidate.properties) is some(slower) {
    prove is_as_good(candidate, @listed[slower])
    @listed.remove(slower)
  }

  position = @listed.find_where(other => candidate.beats(other)) else @listed.size

  // The list is in order, so a candidate that beats one is as good as all of those below it.
  prove every i in position..@listed.size { is_as_good(candidate, @listed[i]) }

  @listed.insert(position, candidate)

  // A candidate that's left out is no better than the tenth, and the tenth only ever gets better.
  prove every other in @offered {
    has_as_quick(@listed, other) or (@listed.size >= 10 and is_as_good(@listed[9], other))
  }

  @listed.truncate(max_listed)
  prove every other in @offered {
    has_as_quick(@listed, other) or (@listed.size == 10 and is_as_good(@listed[9], other))
  }
}

// At the same rate, the candidate that reconnects more comes first.
fn Candidate.beats(self, other: Candidate) -> Bool {
  claim result == not is_as_good(other, self)
  claim if result { is_as_good(self, other) }

  (i128(@properties.size) * other.days.units, @properties.size)
    > (i128(other.properties.size) * @days.units, other.properties.size)
}

proof fn is_transitive(a: Candidate, b: Candidate, c: Candidate) {
  require is_as_good(a, b), is_as_good(b, c)

  about is_as_good(a, b), is_as_good(b, c)

  claim is_as_good(a, c)
}
