// Which sections are worth rehearsing, given who is free.
import ./diary { Availability }
import ./practice { Lacking, minutes_short }
import ./sections { CastMember }

pub data Prospect { member: CastMember, availability: Availability, lacking: Lacking, booked: Size }

pub fn Prospect.short(self) -> Lacking { minutes_short(@lacking, @booked) }

// A section, as things stand at one time.
pub data Candidate {
  key section_id: Text,
  title: Text,
  piece: Text,
  minutes_booked: Int,
  dancers: List<Prospect>,
}

// They differ at most in their dancers' figures, and in who is free.
pub spec fn have_same_casts(before: [Candidate], after: [Candidate]) -> Bool {
  before.size == after.size and every i in 0..after.size {
    after[i].section_id == before[i].section_id
      and after[i].dancers.size == before[i].dancers.size
      and every j in 0..after[i].dancers.size {
        identical(after[i].dancers[j].member, before[i].dancers[j].member)
      }
  }
}

// The minutes that its free dancers are short between them.
pub fn Candidate.need(self) -> Int {
  claim result
    == @dancers.sum(it => if it.availability is :free { max(0, it.lacking - it.booked) } else { 0 })
  claim never panics

  var total = 0
  for dancer in @dancers {
    if dancer.availability is :free { total += dancer.short() }
  }

  total
}

// Somebody is free to dance it, and nobody who is essential is missing.
pub spec fn has_its_dancers(candidate: Candidate) -> Bool {
  (any dancer in candidate.dancers { dancer.availability is :free })
    and every dancer in candidate.dancers {
      if dancer.member.is_essential { dancer.availability is :free }
    }
}

pub fn Candidate.can_go_ahead(self) -> Bool {
  claim result == has_its_dancers(self)

  @dancers.any(it => it.availability is :free)
    and @dancers.all(it => it.availability is :free or not it.member.is_essential)
}

fn Candidate.missing_count(self) -> Int { @dancers.count(it => it.availability is not :free) }

// Returns those that can go ahead, neediest first. A tie goes to the one with fewer dancers
// missing.
pub fn rank(candidates: [Candidate]) -> List<Candidate> {
  claim is_permutation(result, candidates.filter(it => has_its_dancers(it)))
  claim every i in 1..result.size { result[i - 1].need() >= result[i].need() }
  claim every i in 1..result.size {
    if result[i - 1].need() == result[i].need() {
      result[i - 1].dancers.count(it => it.availability is not :free)
        <= result[i].dancers.count(it => it.availability is not :free)
    }
  }

  // A section that has essential dancers is always offered when all of those are free.
  claim every candidate in candidates {
    if candidate.dancers.any(it => it.member.is_essential)
        and not candidate.dancers.any(
          it => it.member.is_essential and it.availability is not :free
        ) {
      result.has(candidate)
    }
  }

  // Nobody is offered a section that they'd have to rehearse without an essential dancer.
  claim every offered in result {
    every dancer in offered.dancers {
      if dancer.member.is_essential { dancer.availability is :free }
    }
  }

  var ranked = candidates.filter(it => it.can_go_ahead())
  ranked.sort_by(it => (-it.need(), it.missing_count()))
  ranked
}
