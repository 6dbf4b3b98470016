// Which set of parts an outage is blamed on.
part of simulation

fn find_cause(plant: Plant) -> Cause {
  proved require not plant.structure.works(plant.is_sound)
  claim can_be_blamed(plant.structure, result)
  claim every culprit in result { plant.has_job(culprit.part, culprit.reason) }

  // A set names each part once, and always in the same order, so the ledger has one entry for it.
  claim every at in 1..result.size { result[at - 1].part < result[at].part }

  jobs = plant.culprits()
  spec blamed = jobs
  cause = jobs.sorted_by(job => job.part).map(job => Culprit { part: job.part, reason: job.reason })
  proof same_parts_out(plant, blamed, cause)
  cause
}

// A cause and a list of jobs that name the same parts leave the same parts sound.
proof fn same_parts_out(plant: Plant, jobs: [Job], cause: Cause) {
  require every job in jobs { cause.any(culprit => culprit.part == job.part) }
  require every culprit in cause { jobs.any(job => job.part == culprit.part) }
  claim sound_without(plant.structure, cause) == plant.all_sound_except(jobs)
}

// Whether there's a cause just if the system is down, and its parts are all out for the reasons
// that it gives.
spec fn Run.is_blame_settled(self) -> Bool {
  if @cause is some(blamed) {
    not @plant.structure.works(@plant.is_sound)
      and blamed.all(culprit => @plant.has_job(culprit.part, culprit.reason))
  } else {
    @plant.structure.works(@plant.is_sound)
  }
}

// Decides which set, if any, is to blame until the next event.
fn Run.settle_blame(edit self) {
  spec is_down = not (old @plant).structure.works((old @plant).is_sound)
  proved require if is_down and @cause is some(blamed) {
    every culprit in blamed {
      @plant.is_sound[culprit.part] or @plant.has_job(culprit.part, culprit.reason)
    }
  }

  claim @is_blame_settled()

  // A set keeps the blame for as long as all its parts are out.
  claim if is_down
      and old @cause is some(blamed)
      and blamed.all(culprit => not @plant.is_sound[culprit.part]) {
    @cause == blamed
  }

  if @plant.is_up() {
    @cause = none
    return
  }

  // A cause keeps the blame until one of its parts is back. Searching again at each event would be
  // slow when there's a long backlog.
  if @cause is some(blamed) and blamed.all(culprit => not @plant.is_sound[culprit.part]) { return }
  @cause = find_cause(@plant)
}
