fn days(first: Day, last: Day) -> Period { Period { first, last } }

test "both ends of a period count" {
  expect count_days(days(0, 99), [days(10, 19)], []) == 10
  expect count_days(days(0, 99), [days(10, 10)], []) == 1
  expect count_days(days(0, 99), [], []) == 0
}

test "overlapping, repeated and unsorted periods count each day once" {
  expect count_days(days(0, 99), [days(15, 29), days(10, 19), days(10, 19), days(12, 13)], []) == 20
}

test "an excluded day is taken off once, and only if it was included" {
  expect count_days(days(0, 99), [days(10, 29)], [days(0, 14), days(12, 16), days(50, 60)]) == 13
}

test "only the days in the window count" {
  expect count_days(days(15, 24), [Period { first: 10 }], []) == 10
  expect count_days(Period {}, [Period {}, Period {}], []) == 3_652_425
}

test "the open ends are those of the calendar" {
  expect "{time.Date.from_day_number(earliest_day)}" == "0000-01-01"
  expect "{time.Date.from_day_number(latest_day)}" == "9999-12-31"
}

test "the last covered day is never in the future" {
  periods = [days(30, 39), days(10, 19)]
  expect last_covered(periods, 9) is none
  expect last_covered(periods, 10) == 10
  expect last_covered(periods, 29) == 19
  expect last_covered(periods, latest_day) == 39
}

test "a stretch bridges a gap of exactly the limit, and no more" {
  periods = [days(30, 39), days(0, 9), days(10, 19)]
  expect stretch_start(periods, 35, 10) == 0
  expect stretch_start(periods, 35, 9) == 30
  expect stretch_start(periods, 19, 0) == 0
  expect stretch_start(periods, 35, Int.max_value()) == 0
}
