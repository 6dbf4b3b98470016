// What a reader should know before trusting a study's figures. Only the text report says it.
import ./model { Model, SharedStandby }
import ./spans { day }
import ./tally { PartTally, Tally }

pub data Warnings { starved_part: Size? = none, shared_standbys: List<SharedStandby> = [] }

// With a longer mean wait than this, a repair may be waiting until its run ends.
const longest_usual_wait = 90 * day

// Returns the first part with the longest mean crew wait, if that's over 90 days. The means are
// compared as fractions, since rounding them could break a tie.
fn starved_part(parts: [PartTally]) -> Size? {
  var starved: Size? = none, most_waiting = longest_usual_wait, its_repairs = 1
  for at, part in parts {
    repairs = part.repairs()
    if repairs > 0 and i128(part.time_waiting) * its_repairs > i128(most_waiting) * repairs {
      (starved, most_waiting, its_repairs) = (at, part.time_waiting, repairs)
    }
  }

  starved
}

pub fn find(model: Model, tally: Tally) -> Warnings uses nothing {
  Warnings { starved_part: starved_part(tally.parts), shared_standbys: model.shared_standbys }
}
