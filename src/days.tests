import tzdata

pub fn march(day: Int) -> Date { Date.of(2027, 3, day) else panic("March has no such day") }

pub fn utc(text: Str) -> Moment { time.parse("2027-{text}Z") else panic("that isn't a time") }

fn zone_named(name: Str) -> Zone { tzdata.load(name) else panic("there's no such zone") }

test "a day on which the clocks go forward is 23 hours long" {
  days = Days(march(14), march(14), zone_named("America/New_York"))
  expect not days.include(utc("03-14T04:59:59.999")) and days.include(utc("03-14T05:00:00"))
  expect days.include(utc("03-15T03:59:59.999")) and not days.include(utc("03-15T04:00:00"))
}

test "the calendar's first and last days can be chosen" {
  local = zone_named(each("Pacific/Kiritimati", "Pacific/Pago_Pago"))
  (earliest, latest, now) = (Date.of(0, 1, 1), Date.of(9999, 12, 31), utc("03-01T09:00:00"))
  expect Days(earliest, latest, local).include(now)
  expect Days(none, earliest, local).have_ended(now)
  expect not Days(latest, none, local).have_begun(now)
}

type DayOfMarch = Int where 1 <= it <= 31

// Havana's clocks skip the midnight that would begin March 14.
test "a moment is included just if its local date is one of the days" (
  first: DayOfMarch?,
  last: DayOfMarch?,
) {
  local = zone_named(each("UTC", "America/New_York", "America/Havana", "Asia/Kolkata"))
  days = Days(first.map(day => march(day)), last.map(day => march(day)), local)
  for half_hours in 0..34 * 48 {
    on_the_dot = utc("02-27T00:00:00") + 30m * half_hours
    for now in [on_the_dot - 1ms, on_the_dot] {
      today = local.to_local(now).date
      expect days.include(now)
        == ((first is not some(from) or march(from) <= today)
          and (last is not some(through) or today <= march(through)))
    }
  }
}
