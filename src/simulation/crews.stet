// Which jobs the crews work on.
part of simulation

spec fn Run.is_urgent(self, part: Int) -> Bool {
  @model.interrupts_for_outages
    and @cause is some(blamed)
    and blamed.any(culprit => culprit.part == part)
}

// Whether no urgent job waits while a crew works on one that isn't urgent.
spec fn Run.is_outage_served_first(self) -> Bool {
  @plant.jobs.all(job => job.has_crew or not @is_urgent(job.part))
    or @plant.jobs.all(job => @is_urgent(job.part) or not job.has_crew)
}

// Decides which jobs the crews work on until the next event.
fn Run.dispatch(edit self) {
  claim @plant.is_fully_staffed() and @is_outage_served_first()

  // Moving crews neither loses work nor does any.
  claim @plant.has_same_work(old @plant.jobs)

  // A job that gains a crew outranks all that wait, except that urgent ones go before the others.
  claim every at, job in @plant.jobs {
    if job.has_crew and not (old @plant.jobs)[at].has_crew {
      every other, rival in @plant.jobs {
        rival.has_crew
          or (@is_urgent(job.part) and not @is_urgent(rival.part))
          or @plant.outranks(at, other)
      }
    }
  }

  // A job only loses its crew to an urgent one, and only if it's the worst-ranked of the others.
  claim every at, job in @plant.jobs {
    if (old @plant.jobs)[at].has_crew and not job.has_crew {
      @model.interrupts_for_outages
        and @cause is not none
        and not @is_urgent(job.part)
        and every other, rival in @plant.jobs {
          not rival.has_crew
            or @is_urgent(rival.part)
            or ((old @plant.jobs)[other].has_crew and @plant.outranks(other, at))
        }
    }
  }

  // Each crew that's taken off a job counts as one interruption.
  claim every at, job in @plant.jobs {
    has_lost_crew = (old @plant.jobs)[at].has_crew and not job.has_crew
    @tally.parts[job.part].interruptions
      == (old @tally.parts)[job.part].interruptions + if has_lost_crew { 1 } else { 0 }
  }

  claim every part, is_sound in @plant.is_sound {
    if is_sound { @tally.parts[part] == (old @tally.parts)[part] }
  }

  claim @tally.crew_time() == (old @tally).crew_time()

  if @model.interrupts_for_outages and @cause is some(blamed) {
    var is_urgent = List.filled(@units.size, false)
    for at, culprit in blamed {
      invariant is_urgent.size == @units.size and every part, urgent in is_urgent {
        urgent == any earlier in 0..at { blamed[earlier].part == part }
      }

      is_urgent[culprit.part] = true
    }

    prove every part, urgent in is_urgent { urgent == @is_urgent(part) }
    interrupted = @plant.serve_urgent(is_urgent)
    for at, part in interrupted {
      invariant every other, counts in @tally.parts {
        counts.interruptions
          == (old @tally.parts)[other].interruptions + interrupted[..at].count_of(other)
      }

      @tally.parts[part].interruptions += 1
    }
  }

  @plant.assign_crews()
}
