// What a reader should know before trusting a study's figures. Each of these gets a line of its
// own in the text report.
import ./model { Model, SharedStandby }
import ./spans { day }
import ./summary { Summary, mean_crew_wait_hours }
import ./tally { PartTally, Tally }

pub data StarvedRepair { name: Text, mean_crew_wait_hours: F64 }

pub data Warnings {
  starved: StarvedRepair? = none,
  never_maintained: List<Text> = [],  // These are the names of the parts.
  shared_standbys: List<SharedStandby> = [],
}

// With a longer mean wait than this, a repair may be waiting until its run ends.
const longest_usual_wait = 90 * day

// Returns the first part with the longest mean crew wait, if that's over 90 days. The means are
// compared as fractions, since rounding them could break a tie.
fn starved_part(parts: [PartTally]) -> Size? {
  claim if result is some(at) { at < parts.size and parts[at].repairs() > 0 }

  var starved: Size? = none, most_waiting = longest_usual_wait, its_repairs = 1
  for at, part in parts {
    repairs = part.repairs()
    if repairs > 0 and i128(part.time_waiting) * its_repairs > i128(most_waiting) * repairs {
      (starved, most_waiting, its_repairs) = (at, part.time_waiting, repairs)
    }
  }

  starved
}

fn starved_repair(model: Model, tally: Tally) -> StarvedRepair? {
  part = try starved_part(tally.parts)
  StarvedRepair {
    name: model.parts[part].name,
    mean_crew_wait_hours: mean_crew_wait_hours(tally.parts[part]),
  }
}

// The summary has already found the parts that are never maintained, which is slow in a large
// model.
pub fn find(model: Model, tally: Tally, figures: Summary) -> Warnings uses nothing {
  Warnings {
    starved: starved_repair(model, tally),
    never_maintained: figures.parts
      .filter(part => part.maintenance?.is_impossible == true)
      .map(part => part.name),
    shared_standbys: model.shared_standbys,
  }
}
