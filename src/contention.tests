import ./watch

// A helper of one thread, whose times are in milliseconds.
fn sample(wants_processor: Bool, ran: Int, waited: Int, turns: Int) -> Sample {
  thread = Thread { wants_processor, ran_ns: ran * 1_000_000, waited_ns: waited * 1_000_000, turns }
  Sample { at: MonotonicTime.distant_past(), ticks: ran / 10, threads: Map.of_pairs([(7, thread)]) }
}

const gone: Sample = Sample { at: MonotonicTime.distant_past() }

fn is_starved_between(before: Sample, after: Sample) -> Bool {
  Usage.between(before, Sample { ..after, at: before.at + starving_window }).is_starved()
}

test is_starved_between {
  sample(true, 1000, 0, 9), sample(true, 1010, 240, 11) => true
  sample(true, 1000, 0, 9), sample(true, 1000, 0, 9)    => true   // It has had no turn at all.
  sample(true, 1000, 0, 9), sample(true, 1120, 130, 39) => false  // It has half of a processor.
  sample(true, 1000, 0, 9), sample(true, 1050, 1, 19)   => false  // It sleeps between bursts.
  sample(false, 1000, 0, 9), sample(true, 1000, 0, 9)   => false  // It has only just woken.
  sample(false, 1000, 0, 9), sample(false, 1000, 0, 9)  => false
  sample(true, 1000, 0, 9), gone                        => false
}

test "processes that are too brief to be seen twice only count as waiting if one is held up" {
  (waited, turns, is_starved) = each((0, 0, true), (70, 1, true), (0, 1, false))
  before = Sample { ..gone, threads: Map.of_pairs([(6, Thread { wants_processor: true })]) }
  expect is_starved_between(before, sample(true, 0, waited, turns)) == is_starved
}

// The first finding that isn't :fine, and the milliseconds until then, for a helper that has these
// percentages of each step.
fn first_finding(ran: Int, waited: Int, rivals_ran: Int) -> (Finding, Int)? {
  step = watch.min_pause
  var progress = Progress.new()
  for count in 1..=2400 {
    usage = Usage { elapsed: step, ran: step * ran / 100, waited: step * waited / 100 }
    finding = progress.add(usage, rivals_ran: step * rivals_ran / 100)
    if finding is not :fine { return (finding, count * step.ms()) }
  }

  none
}

test first_finding {
  100, 0, 300 => none  // There are processors for all.
  50, 50, 0   => none  // It shares with other work, and any guesses are asleep.
  50, 50, 50  => (:crowded, 600)
  12, 88, 88  => (:crowded, 250)   // It would be starved, but only by guesses.
  2, 98, 6    => (:starved, 250)   // The machine is busy, and the other guesses are starved too.
  96, 4, 4    => (:crowded, 7500)  // Even a full priority loses a little, and that adds up.
}
