import random
import ./hourly
import ./parser

fn Roster.wanted_parts(self) -> List<Bool> {
  List.filled_by(@demand.part_count, part => @is_wanted(part))
}

test "after any changes, it wants the parts that working it out afresh would, and lists the changes" {
  var rng = random.new(each(0..500))
  structure = parser.parse(hourly.random_system(edit rng).model_file()).structure
  var roster = Roster(Health(Frozen.of(structure)))
  var is_sound = List.filled(structure.part_count, true)
  for _ in 0..40 {
    was_called = roster.demand.callers.map(count => count > 0)
    roster.forget_called()
    for _ in 0..rng.below(4) {
      part = rng.below(is_sound.size)
      is_sound[part] = rng.chance(0.6)
      roster.set(part, is_sound[part])
    }

    roster.review()
    expect roster.wanted_parts() == structure.parts_to_run(is_sound)
    var released = List<Size>()
    while roster.take_released() is some(part) { released.push(part) }
    for part in 0..is_sound.size {
      is_called = roster.demand.callers[part] > 0
      if is_called and not was_called[part] { expect roster.demand.called_parts.has(part) }
      if was_called[part] and not is_called { expect released.has(part) }
    }
  }
}
