// Shows that energy never falls as a level or a time rises.
part of dose

proof fn energy_rises(meter: Meter, before: [Exposure], after: [Exposure]) {
  require before.size <= after.size
  require every i in 0..before.size {
    before[i].level <= after[i].level and before[i].minutes <= after[i].minutes
  }

  claim 0 <= meter.exact_energy(before) <= meter.exact_energy(after)

  if after.size == 0 { return }
  last = after.size - 1
  if before.size == after.size {
    louder_weighs_more(meter, before[last].level, after[last].level)
    energy_rises(meter, before[..last], after[..last])
  } else {
    energy_rises(meter, before, after[..last])
  }
}

proof fn louder_weighs_more(meter: Meter, quiet: Level, loud: Level) {
  require quiet <= loud

  claim 0 <= meter.exact_weight(quiet) <= meter.exact_weight(loud)
}
