// When a person can come, as the request's `can_come` says it. Its dates and times are readings of
// the hospital's clocks.
import json { Json }
import time { Date }

pub data CanCome {
  hours: WeeklyHours?,  // without any, every hour will do
  away: List<Away> = [],
  notice_minutes: NoticeMinutes = 0,
  longest_trip_minutes: TripMinutes?,
}

pub CanCome is Json

pub type WeeklyHours = List<Hours> where it.size > 0, "can't be empty"
pub type NoticeMinutes = Int where it >= 0, "can't be negative"
pub type TripMinutes = Int where it >= 1, "must be at least 1"

// ## Hours

pub data Hours { days: Weekdays, from: ClockTime, to: ClockTime }
  where from.minutes < to.minutes, "\"to\" must be after \"from\""

pub Hours is Json

pub type Weekday = mon | tue | wed | thu | fri | sat | sun
pub type Weekdays = List<Weekday> where it.size > 0, "can't be empty"

const minutes_in_a_day = 24 * 60

// From 00:00 to 24:00.
pub data ClockTime { minutes: Int } where 0 <= minutes <= minutes_in_a_day

pub ClockTime is Shown {
  fn text(self) -> Text {
    "{(@minutes / 60).zero_pad(2)}:{(@minutes % 60).zero_pad(2)}"
  }
}

pub ClockTime is FromText {
  misfit = "must be a time such as 09:30"

  fn read(text: Str) -> ClockTime? {
    if text == "24:00" { return ClockTime { minutes: minutes_in_a_day } }
    if text.size != "09:30".size { return none }  // The library also takes seconds.
    time_of_day = try time.TimeOfDay.parse(text)
    ClockTime { minutes: 60 * time_of_day.hour + time_of_day.minute }
  }
}

// ## Time away

pub data Away { from: DateOrTime, to: DateOrTime }
  where from.as_start() < to.as_end(), "\"to\" must be after \"from\""

pub Away is Json

// Without a time, it stands for the whole day.
pub data DateOrTime { date: Date, time: ClockTime? }

pub DateOrTime is Shown {
  fn text(self) -> Text {
    if @time is some(time) { "{@date}T{time}" } else { "{@date}" }
  }
}

pub DateOrTime is FromText {
  misfit = "must be a date such as 2031-01-13, or a time such as 2031-01-13T09:30"

  fn read(text: Str) -> DateOrTime? {
    (date_text, time_text) = text.cut('T')
    date = try Date.parse(date_text)
    written = time_text else return DateOrTime { date, time: none }
    time = try ClockTime.read(written)
    if time.minutes == minutes_in_a_day { return none }
    DateOrTime { date, time }
  }
}

// How far the clocks' hands have moved since they read 00:00 on Monday, 5 January 1970. It isn't
// elapsed time, since clocks skip some readings and show others twice.
pub type Reading = Duration

pub const first_monday: Moment = Moment.epoch() + 24h * 4

pub fn DateOrTime.as_start(self) -> Reading {
  @date.start_of_day() - first_monday + 1m * (@time?.minutes else 0)
}

pub fn DateOrTime.as_end(self) -> Reading {
  @date.start_of_day() - first_monday + 1m * (@time?.minutes else minutes_in_a_day)
}
