// A shortcut through a long backlog of maintenance that has no backup. It only saves time.
//
// Trying a part is quick, but trying thousands in vain isn't. So once the wasted tries have cost
// about as much as a look at the whole system, the parts that it can't run without are found
// together, and needn't be tried.
import ./plant { Plant }

// It lasts for one round of maintenance, in which parts go out and none comes back.
pub type NeededParts {
  is_needed: List<Bool> = [],  // This is empty until the first search.
  wasted_steps: Int = 0,
  jobs_at_last_search: Size? = none,
}

pub fn NeededParts.new() -> NeededParts { NeededParts {} }

// Whether the part is known to have no backup.
pub fn NeededParts.has(self, part: Size) -> Bool { @is_needed.get(part) == true }

// Counts the try that has just left a part in service, and searches if that's now worth it.
pub inline fn NeededParts.note_wasted_try(edit self, plant: Plant) {
  // It never rules out a part that has a backup.
  claim every part in 0..plant.is_sound.size {
    if @has(part) and not (old self).has(part) {
      not plant.structure.works(plant.is_sound.with_item_at(part, false))
    }
  }

  // Until another part has gone out, a search would only find the same parts again.
  if @jobs_at_last_search == plant.jobs.size { return }

  @wasted_steps += 1 + plant.latest_steps()
  if plant.is_costly(@wasted_steps) {
    @is_needed = plant.structure.needed_parts(plant.is_sound)
    @wasted_steps = 0
    @jobs_at_last_search = plant.jobs.size
  }
}
