// A slow, plain simulator that goes an hour at a time, for simulation.tests to compare with. It's
// written from the rules in README.md, and shares no code with the program. Its times are fixed
// numbers of hours, and a standby either always starts or never does.
import random { Rng }

data Part {
  life: Int,
  repair: Int,
  never_starts: Bool,
  interval: Int?,
  maintenance: Int,
  priority: Int? = none,
  grace: Int? = none,
}

data Group { need: Int, on_duty: List<Int>, standbys: List<Int> }

// Members are numbered with the parts first, and the last group is the system.
pub data System { crews: Int, parts: List<Part>, groups: List<Group>, interrupts: Bool = false }

// Makes up a small, busy system, with many shared members and many ties.
pub fn random_system(edit rng: Rng, most_parts: Int = 6, most_groups: Int = 4) -> System {
  part_count = rng.between(1, most_parts)
  var groups = List<Group>(), unused = List.filled_by(part_count, part => part)
  group_count = rng.between(1, most_groups)
  for at in 0..group_count {
    var members = rng.sample(List.filled_by(part_count + at, node => node), rng.between(1, 4))
    if at == group_count - 1 {
      for node in unused { members.push_unique(node) }
    }

    unused.retain(node => not members.has(node))
    unused.push(part_count + at)
    duty_count = rng.between(1, members.size)
    groups.push(Group {
      need: rng.between(1, duty_count),
      on_duty: members[..duty_count],
      standbys: members[duty_count..],
    })
  }

  var system = System { crews: rng.between(1, 3), parts: [], groups }
  system.parts = List.filled_by(part_count, _ => Part {
    life: rng.between(1, 25),
    repair: rng.between(1, 8),
    never_starts: false,
    interval: if rng.chance(0.5) { rng.between(1, 20) } else { none },
    maintenance: rng.between(1, 6),
  })

  always_on = system.wanted([])
  for part in 0..part_count {
    system.parts[part].never_starts = not always_on.has(part) and rng.chance(0.4)
  }

  system
}

// Gives most of the parts a priority, with many ties.
pub fn System.add_priorities(edit self, edit rng: Rng) {
  for edit part in @parts {
    if rng.chance(0.7) { part.priority = [1, 4, 5, 6, 9][rng.below(5)] }
  }
}

// Gives most of the maintenance a grace, which is short enough that it often runs out.
pub fn System.add_graces(edit self, edit rng: Rng) {
  for edit part in @parts {
    if part.interval is not none and rng.chance(0.7) { part.grace = rng.between(1, 6) }
  }
}

fn names(nodes: [Int]) -> Text { nodes.map(node => "n{node}").join(" ") }

// How long each of a system's hours is in its model file.
pub type Step = millisecond | hour | week | ten_days

fn Step.times(self, count: Int) -> Text {
  match self {
    :millisecond => "{F64(count) / 1000.0}s"
    :hour => "{count}h"
    :week => "{count}w"
    :ten_days => "{10 * count}d"
  }
}

pub fn System.model_file(self, step: Step = :hour) -> Text {
  var text = "crews {@crews}\n"
  if @interrupts { text += "interrupt for outages\n" }
  for node, part in @parts {
    text += "part n{node}\nlife {step.times(part.life)}\nrepair {step.times(part.repair)}\n"
    if part.never_starts { text += "start fails 100%\n" }
    if part.priority is some(priority) { text += "priority {priority}\n" }
    if part.interval is some(hours) {
      text += "maintenance every {step.times(hours)} takes {step.times(part.maintenance)}"
      text += if part.grace is some(grace) { " grace {step.times(grace)}\n" } else { "\n" }
    }
  }

  for at, group in @groups {
    text += if at == @groups.size - 1 { "system" } else { "group n{@parts.size + at}" }
    text += " needs {group.need} of {names(group.on_duty)}"
    text += if group.standbys.is_empty() { "\n" } else { " standby {names(group.standbys)}\n" }
  }

  text
}

// The same system with random lives, and standbys that start half the time instead of never. This
// simulator has no history for it.
pub fn System.model_file_with_luck(self, step: Step = :hour) -> Text {
  @model_file(step).replace("life", "life exponential mean").replace("100%", "50%")
}

fn System.top(self) -> Int { @parts.size + @groups.size - 1 }

fn System.node_works(self, node: Int, out: [Int]) -> Bool {
  if node < @parts.size { return not out.has(node) }
  group = @groups[node - @parts.size]
  (group.on_duty + group.standbys).count(member => @node_works(member, out)) >= group.need
}

fn System.is_up_without(self, out: [Int]) -> Bool { @node_works(@top(), out) }

fn System.wanted_by(self, node: Int, out: [Int]) -> List<Int> {
  if node < @parts.size {
    return if out.has(node) { [] } else { [node] }
  }

  group = @groups[node - @parts.size]
  shortfall = max(group.need - group.on_duty.count(member => @node_works(member, out)), 0)
  ready = group.standbys.filter(member => @node_works(member, out))
  (group.on_duty + ready.first_items(shortfall)).flat_map(member => @wanted_by(member, out))
}

fn System.wanted(self, out: [Int]) -> List<Int> { @wanted_by(@top(), out).sorted() }

// Times are in hours.
pub data Charge { outages_begun: Int = 0, downtime: Int = 0, crew_wait: Int = 0 }

pub data History {
  outage_lengths: List<Int> = [],
  charges: Map<Text, Charge> = Map(),  // A cause is written as "0 failed, 2 maintenance".
  counts: Map<Text, Int> = Map(),      // A key is written as "2 postponed".
}

type World {
  system: System,
  hour: Int = 0,
  out: List<Int> = [],  // The oldest comes first.
  reasons: Map<Int, Text> = Map(),
  queue: List<Int> = [],
  hours_done: Map<Int, Int> = Map(),  // This is the work so far on each part's job.
  crews: List<Int> = [],              // Each busy crew has a part.
  running: Set<Int>,
  wear: List<Int>,
  renewed_at: List<Int>,
  blamed: List<Int> = [],
  history: History = History {},
}

fn World.take_out(edit self, part: Int, reason: Str) {
  @out.push(part)
  @reasons[part] = reason
  @hours_done[part] = 0
  @running.swap_remove(part)
  @history.counts.increment("{part} {reason}")
}

// The best is the lowest.
fn World.rank(self, part: Int) -> (Int, Int) {
  (@system.parts[part].priority else 5, @out.find(part) else panic("it has a job"))
}

fn World.send_crews(edit self) {
  urgent = if @system.interrupts { @blamed } else { List<Int>() }
  for part in @queue.sorted_by(each => (not urgent.has(each), @rank(each))) {
    if @crews.size == @system.crews and urgent.has(part) {
      others = @crews.filter(each => not urgent.has(each)).sorted_by(each => @rank(each))
      if others.last() is some(dropped) {
        @crews.retain(each => each != dropped)
        @queue.push(dropped)
        @history.counts.increment("{dropped} interrupted")
      }
    }

    if @crews.size < @system.crews {
      @queue.retain(each => each != part)
      @crews.push(part)
    }
  }
}

fn World.is_in_maintenance(self, part: Int) -> Bool { @reasons.get(part) == "maintenance" }

fn World.is_done(self, part: Int) -> Bool {
  times = @system.parts[part]
  @hours_done.get(part) == if @is_in_maintenance(part) { times.maintenance } else { times.repair }
}

fn World.break_down(edit self, part: Int, reason: Str) {
  @take_out(part, reason)
  @queue.push(part)
}

fn World.start_all(edit self, parts: [Int]) -> Bool {
  out_before = @out.size
  for part in parts {
    if @running.has(part) or @out.has(part) { continue }
    if @system.parts[part].never_starts {
      @break_down(part, "failed_to_start")
    } else {
      @running.add(part)
    }
  }

  @out.size == out_before
}

fn World.due_at(self, part: Int) -> Int? {
  if @out.has(part) { none } else { @renewed_at[part] + try @system.parts[part].interval }
}

fn World.has_grace_run_out(self, part: Int) -> Bool {
  @due_at(part) is some(due) and @system.parts[part].grace is some(grace) and due + grace <= @hour
}

fn World.maintain(edit self, part: Int, gives_way: Bool) {
  was_up = @system.is_up_without(@out)
  while not @out.has(part)
      and @crews.size + (if gives_way { @queue.size } else { 0 }) < @system.crews
      and @system.is_up_without(@out + [part]) {
    if @start_all(@system.wanted(@out + [part])) {
      @take_out(part, "maintenance")
      @crews.push(part)
    }
  }

  expect @system.is_up_without(@out) == was_up
}

fn World.change(edit self) {
  for part in @crews.filter(each => @is_done(each)) {
    @crews.retain(other => other != part)
    @out.retain(other => other != part)
    @running.add(part)
    @wear[part] = 0
    @renewed_at[part] = @hour
  }

  all = List.filled_by(@wear.size, part => part)
  for part in all {
    if not @out.has(part) and @wear[part] == @system.parts[part].life {
      @break_down(part, "failed")
    }
  }

  while not @start_all(@system.wanted(@out)) {}
  by_due_time = all.filter_map(part => (try @due_at(part), part)).sorted()
  for (_, part) in by_due_time {
    if @has_grace_run_out(part) { @maintain(part, gives_way: false) }
  }

  for (due, part) in by_due_time {
    if due <= @hour and not @has_grace_run_out(part) { @maintain(part, gives_way: true) }
  }

  for part in all {
    if @due_at(part) == @hour { @history.counts.increment("{part} postponed") }
  }

  // Whatever is wanted has been started.
  wanted = Set.of(@system.wanted(@out))
  expect @running.has_all(wanted)
  @running = wanted
}

fn World.blame(edit self) {
  if @system.is_up_without(@out) {
    @blamed = []
  } else if @blamed.is_empty() or not @blamed.all(part => @out.has(part)) {
    @blamed = @out.sorted()
    for newest in @out.reversed() {
      others = @blamed.filter(part => part != newest)
      if not @system.is_up_without(others) { @blamed = others }
    }
  }
}

fn World.charge_downtime(edit self, is_new: Bool) {
  if is_new { @history.outage_lengths.push(0) }
  @history.outage_lengths[@history.outage_lengths.size - 1] += 1

  cause = @blamed.map(part => "{part} {@reasons.get(part) else panic("it's out")}").join(", ")
  edit charge = @history.charges.get_or_insert(cause, Charge {})
  charge.downtime += 1
  if is_new { charge.outages_begun += 1 }
  if @blamed.any(part => @queue.has(part)) { charge.crew_wait += 1 }
}

pub fn System.history(self, hours: Int) -> History {
  zeros = List.filled(@parts.size, 0)
  var world = World { system: self, running: Set.of(@wanted([])), wear: zeros, renewed_at: zeros }
  while world.hour < hours {
    was_up = world.blamed.is_empty()
    world.change()
    world.blame()
    world.send_crews()
    if not world.blamed.is_empty() { world.charge_downtime(was_up) }
    for part in world.running { world.wear[part] += 1 }
    for part in world.queue {
      if not world.is_in_maintenance(part) { world.history.counts.increment("{part} waiting") }
    }

    for part in world.crews {
      world.hours_done.increment(part)
      world.history.counts.increment("{part} with a crew")
    }

    world.hour += 1
  }

  world.history
}
