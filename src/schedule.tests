fn next(repeat: Repeat, hour: Hour, time_zone: ZoneName, after: Str) -> Text {
  moment = time.parse(after) else panic("that's a time")
  zone.format("%F %R", Schedule { repeat, hour, time_zone }.next_cutoff(moment))
}

test "a daily cutoff is the next time that the local clock shows the hour" {
  expect next(:daily, 8, "UTC", "2027-03-01T07:59:59Z") == "2027-03-01 08:00"
  expect next(:daily, 8, "UTC", "2027-03-01T08:00:00Z") == "2027-03-02 08:00"
  expect next(:daily, 8, "Asia/Kolkata", "2027-03-01T00:00:00Z") == "2027-03-01 02:30"
  expect next(:daily, 23, "America/Los_Angeles", "2027-03-01T00:00:00Z") == "2027-03-01 07:00"
}

test "a weekly cutoff goes by the local day of the week" {
  expect next(:mondays, 8, "UTC", "2027-03-01T08:00:00Z") == "2027-03-08 08:00"
  expect next(:mondays, 8, "Pacific/Auckland", "2027-03-01T00:00:00Z") == "2027-03-07 19:00"
  for i, repeat in Repeat.all[1..] {
    expect next(repeat, 8, "UTC", "2027-03-01T00:00:00Z") == "2027-03-0{i + 1} 08:00"
  }
}

test "an hour that the clocks skip is met as they jump" {
  expect next(:daily, 2, "America/New_York", "2027-03-13T07:00:00Z") == "2027-03-14 07:00"
  expect next(:daily, 2, "America/New_York", "2027-03-14T07:00:00Z") == "2027-03-15 06:00"

  // Nuuk goes from 23:00 on Saturday straight to Sunday.
  expect next(:saturdays, 23, "America/Nuuk", "2027-03-27T12:00:00Z") == "2027-03-28 01:00"
}

test "an hour in the middle of a jump is met as the clocks jump, and no later" {
  // The Chatham Islands go from 2:45 to 3:45.
  expect next(:daily, 3, "Pacific/Chatham", "2027-09-25T06:00:00Z") == "2027-09-25 14:00"

  // Troll goes from 1:00 to 3:00.
  expect next(:daily, 2, "Antarctica/Troll", "2027-03-27T12:00:00Z") == "2027-03-28 01:00"

  // Samoa had no Friday 2011-12-30.
  expect next(:fridays, 8, "Pacific/Apia", "2011-12-30T09:00:00Z") == "2011-12-30 10:00"
  expect next(:fridays, 8, "Pacific/Apia", "2011-12-30T12:00:00Z") == "2012-01-05 18:00"
}

test "an hour that the clocks repeat has one cutoff" {
  expect next(:daily, 1, "America/New_York", "2027-11-06T05:00:00Z") == "2027-11-07 05:00"
  expect next(:daily, 1, "America/New_York", "2027-11-07T05:00:00Z") == "2027-11-08 06:00"
}

test "in every zone, cutoffs are a day or a week apart, give or take a clock change" (
  repeat: Repeat,
  hour: Hour,
  zone_number: u16,
  days_from_now: u16,
) {
  names = tzdata.names()
  schedule = Schedule { repeat, hour, time_zone: names[Int(zone_number) % names.size] }
  period = if repeat is :daily { 24h } else { 168h }
  now = Moment.from_seconds(1_800_000_000) + 24h * Int(days_from_now)
  var cutoff = schedule.next_cutoff(now)
  expect cutoff - now <= period + 2h
  for _ in 0..60 {
    following = schedule.next_cutoff(cutoff)
    expect period - 2h <= following - cutoff <= period + 2h
    cutoff = following
  }
}

// Watches the local clock, and returns when it first reaches the hour on one of the reader's days.
// It never turns a local time into a moment. Nowadays every offset is in whole quarters of an hour.
fn watch_for_cutoff(schedule: Schedule, after: Moment) -> Moment {
  local_zone = tzdata.load(schedule.time_zone) else panic("that's a zone")
  var moment = Moment.from_seconds(after.seconds() / 900 * 900) - 48h
  var awaited = day_after(local_zone.to_local(moment).date)
  loop {
    shown = local_zone.to_local(moment)
    while (shown.date, Int(shown.time.hour)) >= (awaited, Int(schedule.hour)) {
      is_their_day = schedule.repeat is :daily or Int(schedule.repeat) == awaited.weekday()
      if is_their_day and moment > after { return moment }
      awaited = day_after(awaited)
    }

    moment += 15m
  }
}

fn day_after(date: time.Date) -> time.Date { date.plus_days(1) else panic("it's before 9999") }

test "in every zone, a cutoff is when the local clock first reaches the hour" (
  repeat: Repeat,
  hour: Hour,
  zone_number: u16,
  seconds_from_now: u32,
) {
  names = tzdata.names()
  schedule = Schedule { repeat, hour, time_zone: names[Int(zone_number) % names.size] }
  now = Moment.from_seconds(1_800_000_000 + Int(seconds_from_now))
  expect schedule.next_cutoff(now) == watch_for_cutoff(schedule, now)
}

// A generated time is seldom near a clock change.
test "at each of a year's clock changes, every hour's cutoff is when the clock first reaches it" {
  set_time_limit(120s)
  hour: Hour = each(0..24)
  start = Moment.from_seconds(1_800_000_000)
  for time_zone in tzdata.names() {
    schedule = Schedule { repeat: :daily, hour, time_zone }
    local_zone = tzdata.load(time_zone) else panic("that's a zone")
    var since = start
    while local_zone.next_change(since) is some(change) and change < start + 24h * 366 {
      for now in [change - 24h, change - 1ms, change, change + 1h] {
        expect schedule.next_cutoff(now) == watch_for_cutoff(schedule, now)
      }

      since = change
    }
  }
}
