// Days and hours in words. They're the home's own, wherever the reader is.
import locale
import time { Date }
import ../../src/model/visit { Booking }

pub fn day(date: Date) -> Text {
  "{locale.date(date, :weekday)}, {locale.date(date, :month_and_day)}"
}

pub fn clock_after(booking: Booking, minutes: Int) -> Text {
  locale.time(booking.time.plus(1m * minutes))
}

pub fn hours(booking: Booking) -> Text {
  "{locale.time(booking.time)} to {clock_after(booking, booking.minutes)}"
}
