// Runs of calendar days, and how many days several of them cover.
import time

pub type Day = time.DayNumber

pub const earliest_day: Day = -719_528  // 0000-01-01
pub const latest_day: Day = 2_932_896   // 9999-12-31

pub fn date_of(day: Day) -> time.Date { time.Date.from_day_number(day) }

// Both ends are included. An open end is stored as that end of the calendar.
pub data Period { first: Day = earliest_day, last: Day = latest_day } where first <= last

pub fn Period.has(self, day: Int) -> Bool { @first <= day <= @last }

pub spec fn is_covered(periods: [Period], day: Int) -> Bool {
  any period in periods { period.first <= day <= period.last }
}

// Walks through the calendar, so that it can't count a day twice.
pub spec fn count_by_calendar(window: Period, included: [Period], excluded: [Period]) -> Int {
  count_before(window.first, window.last + 1, included, excluded)
}

spec fn count_before(first: Int, end: Int, included: [Period], excluded: [Period]) -> Int {
  range_list(first, end).count(day => is_covered(included, day) and not is_covered(excluded, day))
}

// Counts the days of `window` that are in an included period and in no excluded one. The periods
// may overlap, and be in any order.
pub fn count_days(window: Period, included: [Period], excluded: [Period]) -> Int {
  claim result == count_by_calendar(window, included, excluded)

  // Nobody earns days faster than they pass.
  claim 0 <= result <= window.last - window.first + 1

  var total = 0, day: Int = window.first
  while day <= window.last {
    invariant window.first <= day <= window.last + 1
    invariant 0 <= total <= day - window.first
    invariant total == count_before(window.first, day, included, excluded)

    end = next_change(excluded, day, next_change(included, day, window.last + 1))
    proof count_over_run(window.first, day, end, included, excluded)
    if included.any(period => period.has(day)) and not excluded.any(period => period.has(day)) {
      total += end - day
    }

    day = end
  }

  total
}

// Returns the first day after `day` on which a period begins or is over, or `limit` if it's sooner.
fn next_change(periods: [Period], day: Int, limit: Int) -> Int {
  require day < limit
  claim day < result <= limit
  claim is_steady(periods, day, result)

  var next = limit
  for period in periods {
    if period.first > day { next = min(next, period.first) }
    if period.last >= day { next = min(next, period.last + 1) }
  }

  next
}

spec fn is_steady(periods: [Period], day: Int, end: Int) -> Bool {
  every period in periods {
    not day < period.first < end and not day < period.last + 1 < end
  }
}

// While no period begins or ends, every day counts or none does.
proof fn count_over_run(first: Int, day: Int, end: Int, included: [Period], excluded: [Period]) {
  require first <= day <= end, is_steady(included, day, end), is_steady(excluded, day, end)
  decreases end - day
  claim count_before(first, end, included, excluded)
    == count_before(first, day, included, excluded)
      + if is_covered(included, day) and not is_covered(excluded, day) { end - day } else { 0 }

  if day < end { count_over_run(first, day, end - 1, included, excluded) }
}

// Returns the latest day in any of the periods that isn't after `day`.
pub fn last_covered(periods: [Period], day: Day) -> Day? {
  claim is_last_covered(result, periods, day)

  periods.filter(period => period.first <= day).map(period => min(period.last, day)).max()
}

pub spec fn is_last_covered(found: Day?, periods: [Period], day: Day) -> Bool {
  last = found else return every period in periods { period.first > day }
  last <= day
    and is_covered(periods, last)
    and every later in last + 1..day + 1 { not is_covered(periods, later) }
}

// Goes back from `day` until a gap of more than `max_gap` days, and returns the day after that gap.
pub fn stretch_start(periods: [Period], day: Day, max_gap: Int) -> Day {
  require max_gap >= 0
  claim is_stretch_start(result, periods, day, max_gap)

  var start = day
  loop {
    earlier = periods.first_where(
      period => period.first < start and start - period.last - 1 <= max_gap
    ) else return start
    start = earlier.first
  }
}

pub spec fn is_stretch_start(start: Day, periods: [Period], day: Day, max_gap: Int) -> Bool {
  (start == day or (start < day and is_covered(periods, start)))
    and (every later in start..day { is_bridged(periods, later, max_gap) })
    and every earlier in start - max_gap - 1..start { not is_covered(periods, earlier) }
}

spec fn is_bridged(periods: [Period], day: Int, max_gap: Int) -> Bool {
  any period in periods { period.first <= day <= period.last + max_gap }
}
