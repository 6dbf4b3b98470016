fn waits(time_waiting: Int, repairs: Int) -> PartTally {
  PartTally { failures: repairs / 2, failed_starts: repairs - repairs / 2, time_waiting }
}

test "a mean wait has to be over 90 days, by however little" {
  repairs = each(1, 7, 1_000_000_000)
  expect starved_part([waits(90 * day * repairs, repairs)]) is none
  expect starved_part([PartTally {}, waits(90 * day * repairs + 1, repairs)]) == 1
}

test "the longest mean wait counts, and not the longest total or the first that's too long" {
  expect starved_part([waits(1000 * day, 10), waits(202 * day, 2), waits(91 * day, 1)]) == 1
}

test "of parts that tie the first is named, however many repairs each had" {
  for mean in 100 * day..100 * day + 100 {
    for repairs in 1..20 {
      expect starved_part([waits(mean, 1), waits(mean * repairs, repairs)]) == 0
      expect starved_part([waits(mean * repairs, repairs), waits(mean, 1)]) == 0
    }
  }
}
