// A system as the engineer describes it.
import ./distribution { Distribution }
import ./structure { Structure }

pub type Crews = Int where it >= 1

pub data Part {
  name: Text,
  life: Distribution,  // This is running time, from new until the part fails.
  repair: Distribution,
  start_failure_chance: F64,
}

pub data Model { crews: Crews, parts: List<Part>, structure: Structure }
  where parts.size == structure.part_count

// Says what's wrong with a description. It has no line if something is missing from the whole file.
pub data Mistake { line: Int? = none, message: Text }
