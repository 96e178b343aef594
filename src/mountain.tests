import ./resort

test "runs are lettered and lifts are numbered" {
  larch = resort.larch_hill()
  expect [larch.key(0), larch.key(1), larch.key(2)] == ['1', 'a', 'b']
  expect larch.route_with_key('b') == 2 and larch.route_with_key('c') is none
}

expect clock_time(0) == "15:00"
expect clock_time(13) == "16:05"
