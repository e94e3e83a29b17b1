// Which sections are worth rehearsing, given who is free.
import ./diary { Availability }
import ./sections { CastMember }

pub data Prospect { member: CastMember, availability: Availability, lacking: Int }

// A section, as things stand at one time.
pub data Candidate {
  key section_id: Text,
  title: Text,
  piece: Text,
  minutes_booked: Int,
  dancers: List<Prospect>,
}

// The minutes of practice that its free dancers still lack between them.
pub fn Candidate.need(self) -> Int {
  claim result == @dancers.sum(it => if it.availability is :free { it.lacking } else { 0 })

  var total = 0
  for dancer in @dancers {
    if dancer.availability is :free { total += dancer.lacking }
  }

  total
}

pub fn Candidate.can_go_ahead(self) -> Bool {
  @dancers.any(it => it.availability is :free)
    and @dancers.all(it => it.availability is :free or not it.member.is_essential)
}

fn Candidate.missing_count(self) -> Int { @dancers.count(it => it.availability is not :free) }

// Returns those that can go ahead, neediest first. A tie goes to the one with fewer dancers
// missing.
pub fn rank(candidates: [Candidate]) -> List<Candidate> {
  claim is_permutation(result, candidates.filter(it => it.can_go_ahead()))
  claim every i in 1..result.size { result[i - 1].need() >= result[i].need() }

  // Nobody is offered a section that they'd have to rehearse without an essential dancer.
  claim every offered in result {
    every dancer in offered.dancers {
      if dancer.member.is_essential { dancer.availability is :free }
    }
  }

  var ranked = candidates.filter(it => it.can_go_ahead())
  ranked.sort_by(it => (-it.need(), it.missing_count()))
  ranked
}
