test "a time in seconds gives just the samples that dividing the rate does" {
  (seconds, parts) = each((0.001, 1000), (0.002, 500), (attack_time, 100), (0.02, 50), (0.05, 20))
  for rate in 1..=400_000 {
    expect samples_within(seconds, rate) == rate / parts
    expect samples_covering(seconds, rate) == rate.ceil_div(parts)
  }
}

test "only a time to listen for is stretched at a low rate" {
  expect samples_in(glimpse, 44_100) == 882 and samples_in(glimpse, 100) == 80
  expect samples_within(glimpse, 100) == 2 and samples_covering(glimpse, 101) == 3
}
