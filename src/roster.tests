import random
import ./hourly
import ./parser

fn Roster.wanted(self) -> List<Bool> {
  List.filled_by(@demand.part_count, part => @is_wanted(part))
}

test "after any changes, it wants the parts that working it out afresh would, and lists the new ones" {
  var rng = random.new(each(0..500))
  structure = parser.parse(hourly.random_system(edit rng).model_file()).structure
  var roster = Roster(Health(Frozen.of(structure)))
  var is_sound = List.filled(structure.part_count, true)
  for _ in 0..40 {
    before = roster.wanted()
    roster.forget_changes()
    for _ in 0..rng.below(4) {
      part = rng.below(is_sound.size)
      is_sound[part] = rng.chance(0.6)
      roster.set(part, is_sound[part])
    }

    roster.review()
    expect roster.wanted() == structure.parts_to_run(is_sound)
    for part, is_wanted in roster.wanted() {
      expect is_wanted == before[part] or not is_sound[part] or roster.changed_parts().has(part)
    }
  }
}
