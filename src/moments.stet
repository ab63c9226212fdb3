// Times, as the desk writes and reads them.
import time

pub const expected_form = "a date such as 2027-01-31, or a time such as 2027-01-31T09:30:00Z"

// A date by itself means the midnight that begins it, in UTC.
pub fn parse(text: Str) -> Moment? {
  if time.Date.parse(text) is some(date) { date.start_of_day() } else { time.parse(text) }
}

pub fn is_bare_date(text: Str) -> Bool { time.Date.parse(text) is not none }

// A long period can end later than a timestamp can say.
pub fn format(moment: Moment) -> Text {
  if moment.ms() > time.max_millis {
    "beyond the year 9999"
  } else {
    time.format(moment).replace(".000Z", "Z")
  }
}

expect format(Moment.epoch() + 24h * 3_000_000) == "beyond the year 9999"

expect parse("2027-01-31").map(at => format(at)) == "2027-01-31T00:00:00Z"
expect parse("2027-01-31T09:30:00+02:00").map(at => format(at)) == "2027-01-31T07:30:00Z"
expect parse("2027-01-31T09:30:00.25Z").map(at => format(at)) == "2027-01-31T09:30:00.250Z"
expect parse("2027-02-30") is none

// A time with no zone could be off by half a day.
expect parse("2027-01-31T09:30:00") is none
