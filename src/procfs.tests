test parse_stat {
  "7 (tex) R 1 7 7 0 -1 0 9 9 9 9 1 20 300 4000 39 19 1" => Stat { parent: 1, ticks: 4321, wants_processor: true }
  "7 (a) R (b) S 6 7 7 0 -1 0 9 9 9 9 1 0 0 0 39 19 1" => Stat { parent: 6, ticks: 1, wants_processor: false }
  "7 (tex) R 1 7" => none
  ""              => none
}
