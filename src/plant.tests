import ./structure { Group }

// Three parts, of which the system needs any one.
fn plant_with(crews: Crews, take priorities: List<Priority> = [5, 5, 5]) -> Plant {
  structure = Structure { part_count: 3, groups: [Group { need: 1, members: [0, 1, 2] }] }
  Plant(structure, crews, priorities)
}

fn Plant.parts_in_hand(self) -> List<Int> { @jobs.filter(job => job.has_crew).map(job => job.part) }

test "one crew takes the repairs in the order that the parts failed" {
  var plant = plant_with(1)
  for part in [2, 0, 1] { plant.break_down(part, :failed, 5) }
  plant.assign_crews()
  expect plant.parts_in_hand() == [2] and not plant.is_up()

  plant.work(4)
  expect plant.finish_job() is none
  plant.work(1)
  expect plant.finish_job()?.part == 2
  expect plant.finish_job() is none
  plant.assign_crews()
  expect plant.parts_in_hand() == [0] and plant.is_up()
}

test "a second crew may finish first, and then takes the job that's waiting" {
  var plant = plant_with(2)
  plant.break_down(0, :failed, 9)
  plant.break_down(1, :failed, 2)
  plant.break_down(2, :failed, 1)
  plant.assign_crews()
  plant.work(2)
  expect plant.finish_job()?.part == 1
  expect plant.finish_job() is none
  plant.assign_crews()
  expect plant.parts_in_hand() == [0, 2]
}

test "only the parts that it takes to stop the system are blamed" {
  var plant = Plant(
    Structure { part_count: 3, groups: [Group { need: 2, members: [0, 1, 2] }] },
    1,
    [1, 1, 9],
  )
  for part in [2, 0, 1] { plant.break_down(part, :failed, 5) }
  expect plant.culprits().map(job => job.part) == [2, 0]
}

test "free crews take the jobs by priority, and then by which part went out first" {
  var plant = plant_with(2, [1, 7, 7])
  for part in [2, 1, 0] { plant.break_down(part, :failed, 5) }
  plant.assign_crews()
  expect plant.parts_in_hand() == [2, 0]
}

test "priority alone never takes a crew off a job" {
  var plant = plant_with(1, [1, 9, 9])
  for part in [2, 1, 0] {
    plant.break_down(part, :failed, 5)
    plant.assign_crews()
  }

  expect plant.parts_in_hand() == [2]
}
