import random
import ./hourly
import ./parser

test "after any changes, the system is up just if working it out afresh says so" {
  var rng = random.new(each(0..300))
  structure = parser.parse(hourly.random_system(edit rng).model_file()).structure
  var health = Health(Frozen.of(structure)), is_sound = List.filled(structure.part_count, true)
  for _ in 0..50 {
    part = rng.below(is_sound.size)
    is_sound[part] = rng.chance(0.6)
    health.set(part, is_sound[part])
    expect health.is_up() == structure.is_up(is_sound)
  }
}

test "it blames the same set as the plain search, in a small system and in a large one" {
  var rng = random.new(each(0..300))
  padding = List.filled_by(each(1, 200), at => "x{at}").join(" ")
  text = hourly.random_system(edit rng).model_file().replace("system", "group inner")
  structure = parser.parse(
    "{text}part {padding}\nlife 1y\nrepair 1h\nsystem needs all of inner {padding}"
  ).structure
  var health = Health(Frozen.of(structure)), out = List<Size>()
  for _ in 0..30 {
    part = rng.below(min(structure.part_count, 7))
    health.set(part, out.has(part))
    if out.has(part) { out.retain(other => other != part) } else { out.push(part) }
    if health.is_up() { continue }
    is_sound = List.filled_by(structure.part_count, other => not out.has(other))
    expect health.clear_bystanders(out) == structure.clear_bystanders(is_sound, out)
  }
}
