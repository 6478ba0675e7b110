// A visit that has been booked, and not yet finished.
import time { Date, TimeOfDay }
import /share/repeats { Repeat }
import ./chore { Minutes }

pub data Booking { day: Date, time: TimeOfDay, minutes: Minutes = 180, repeat: Repeat = :weekly }

pub data Visit {
  id: Text,
  booking: Booking,
  starts_at: Moment,      // The booking's day and time, in the home's zone.
  pins: List<Text> = [],  // The chores' ids, in the order that they were pinned.
}

pub fn Visit.has_started(self, now: Moment) -> Bool { now >= @starts_at }
