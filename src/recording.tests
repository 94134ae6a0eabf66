import ./studio { rate }

test "zeros are a cutoff unless the 2 ms before them are within one step of zero" {
  (quiet, is_cut) = each((15, true), (16, false))
  scale = each(1, -1, 256)
  levels = [0, 1, 9, 2].list() + List.filled(quiet, 1) + List.filled(100, 0)
  samples = levels.map(level => i32(level * scale))
  kept = Recording { samples, sample_rate: rate, bits: 24 }.before_cutoff()
  expect kept.samples.size == samples.size - if is_cut { 100 } else { 0 }
}
