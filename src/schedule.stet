// When a reader's cutoffs fall.
import json { Json }
import time
import tzdata
import zone

pub table Repeat | weekday: Int? {
  daily          | none
  mondays        | 1
  tuesdays       | 2
  wednesdays     | 3
  thursdays      | 4
  fridays        | 5
  saturdays      | 6
  sundays        | 7
}

pub type Hour = Int where 0 <= it <= 23

pub type ZoneName = Text
  where tzdata.load(it) is not none, "must be a time zone, such as Europe/Paris"

pub data Schedule { repeat: Repeat, hour: Hour, time_zone: ZoneName }
pub Schedule is Json

pub fn Schedule.next_cutoff(self, after: Moment) -> Moment {
  claim result > after

  local_zone = tzdata.load(@time_zone) else panic("a ZoneName names a zone")
  var date = local_zone.to_local(after).date
  loop {
    if @repeat.falls_on(date) {
      cutoff = moment_of(local_zone, date, @hour)
      if cutoff > after { return cutoff }
    }

    date = date.plus_days(1) else panic("the clock is before the year 9999")
  }
}

fn Repeat.falls_on(self, date: time.Date) -> Bool { @weekday is none or @weekday == date.weekday() }

// Each day has one cutoff, even if its clocks show that hour twice or skip it.
fn moment_of(local_zone: zone.Zone, date: time.Date, hour: Hour) -> Moment {
  on_the_hour = time.TimeOfDay { hour, minute: 0, second: 0, ms: 0 }
  match local_zone.to_moment(zone.LocalTime { date, time: on_the_hour }) {
    :unique(moment) => moment
    :ambiguous(first, _) => first
    :skipped(before_jump, _) => local_zone.next_change(before_jump) else panic("the clocks jump")
  }
}
