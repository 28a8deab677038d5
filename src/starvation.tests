test parse_stat {
  "7 (tex) R 1 7 7 0 -1 0 9 9 9 9 1 20 300 4000 39 19 1" => Stat { parent: 1, ticks: 4321, wants_processor: true }
  "7 (a) R (b) S 6 7 7 0 -1 0 9 9 9 9 1 0 0 0 39 19 1" => Stat { parent: 6, ticks: 1, wants_processor: false }
  "7 (tex) R 1 7" => none
  ""              => none
}

// A helper of one thread, whose times are in milliseconds.
fn look(wants_processor: Bool, ran: Int, waited: Int, turns: Int) -> Sample {
  thread = Thread { wants_processor, ran_ns: ran * 1_000_000, waited_ns: waited * 1_000_000, turns }
  Sample { at: MonotonicTime.distant_past(), ticks: ran / 10, threads: Map.of_pairs([(7, thread)]) }
}

const gone: Sample = Sample { at: MonotonicTime.distant_past() }

fn is_starved_between(before: Sample, after: Sample) -> Bool {
  Sample { ..after, at: before.at + interval }.since(before).is_starved()
}

test is_starved_between {
  look(true, 1000, 0, 9), look(true, 1010, 240, 11) => true
  look(true, 1000, 0, 9), look(true, 1000, 0, 9)    => true  // It has had no turn at all.
  look(true, 1000, 0, 9), look(true, 1120, 130, 39) => false  // It has half of a processor.
  look(true, 1000, 0, 9), look(true, 1050, 1, 19)   => false  // It sleeps between bursts.
  look(false, 1000, 0, 9), look(true, 1000, 0, 9)   => false  // It has only just woken.
  gone, look(true, 0, 0, 0)                         => true  // Its processes are too brief to be seen twice.
  look(false, 1000, 0, 9), look(false, 1000, 0, 9)  => false
  look(true, 1000, 0, 9), gone                      => false
}
