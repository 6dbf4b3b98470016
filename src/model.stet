// A system as the engineer describes it.
import ./distribution { Distribution }
import ./spans { Span }
import ./structure { Structure }

pub type Crews = Int where it >= 1

// The lower it is, the sooner a part's jobs get a crew.
pub type Priority = Int where 1 <= it <= 9

pub const default_priority = 5

// It comes due when `interval` has passed since the part was last as good as new. Once `grace` has
// passed as well, it's late, and stops giving way to the jobs that are waiting.
pub data Maintenance { interval: Span, duration: Distribution, grace: Span? = none }

pub data Part {
  name: Text,
  life: Distribution,  // This is running time, from new until the part fails.
  repair: Distribution,
  start_failure_chance: F64,
  maintenance: Maintenance?,
  priority: Priority,
}

// A part or a group that's named after `standby` in two or more groups.
pub data SharedStandby { name: Text, group_count: Int }

pub data Model {
  crews: Crews,
  interrupts_for_outages: Bool,  // Crews drop other work for the parts that an outage is blamed on.
  parts: List<Part>,
  structure: Structure,
  shared_standbys: List<SharedStandby>,  // They're in the order that they were defined.
} where parts.size == structure.part_count

// Says for each part whether it's sound, when just this one is out.
pub spec fn Model.all_but(self, part: Int) -> [Bool] {
  range_list(0, @parts.size).map(other => other != part)
}

// Whether the part has planned maintenance that can never start, as the system can't do without it.
pub fn Model.is_never_maintained(self, part: Size) -> Bool {
  claim if result { not @structure.works(@all_but(part)) }

  @parts[part].maintenance is not none
    and not @structure.is_up(List.filled_by(@parts.size, other => other != part))
}

// Makes it the model that it would be without its `priority` and `interrupt` lines.
pub fn Model.serve_first_come(edit self) {
  @interrupts_for_outages = false
  for edit part in @parts { part.priority = default_priority }
}

// Says what's wrong with a description. It has no line if something is missing from the whole file.
pub data Mistake { line: Int? = none, message: Text }
