// Finds the weakest link. Links can have different numbers of attempts, so it goes by shares, which
// are cross-multiplied and never rounded.
import ./timing { fewest_inputs }

// How a link has done in its own attempts.
pub data Tally { made: Size, failed: Size, failed_alone: Size }

pub fn Tally.has_enough(self) -> Bool {
  claim result == (@made >= 5)

  @made >= fewest_inputs
}

fn Tally.is_weaker_than(self, other: Tally) -> Bool {
  (@failed * other.made, @failed_alone * other.made)
    > (other.failed * @made, other.failed_alone * @made)
}

// There's a tally for each step. The weakest has failed the largest share of five or more attempts.
pub fn weakest(tallies: [Tally]) -> Size? {
  claim (result is none) == every tally in tallies { tally.made < 5 or tally.failed == 0 }
  claim if result is some(worst) {
    worst < tallies.size
      and tallies[worst].made >= 5
      and tallies[worst].failed > 0
      and is_worst_among(tallies.size, worst, tallies)
  }

  var found: Size? = none
  for step, tally in tallies {
    if not tally.has_enough() or tally.failed == 0 { continue }
    if found is not some(worst) or tally.is_weaker_than(tallies[worst]) { found = step }
  }

  found
}

// A tie goes to the larger share as the only fault, and then to the earlier link.
spec fn is_worst_among(count: Size, worst: Size, tallies: [Tally]) -> Bool {
  every step in 0..count {
    (its, other) = (tallies[worst], tallies[step])
    lead = its.failed * other.made - other.failed * its.made
    lead_alone = its.failed_alone * other.made - other.failed_alone * its.made
    other.made < 5
      or lead > 0
      or (lead == 0 and (lead_alone > 0 or (lead_alone == 0 and worst <= step)))
  }
}
