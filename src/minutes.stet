// The three kinds of minute. Each counts from midnight, and they differ in how far they go.
//
//   ClockMinute   0 to 1439   a time on the clock
//   Minute        0 to 1440   the same, or the midnight that ends the day
//   DayMinute     0 to 2879   a time in a grid day, which may run into the next morning
//
// `SlotMinutes` and `RunMinutes` are lengths, and not times.

pub const minutes_per_day = 24 * 60

// A day start, or the time of day in a `CalendarTime`.
pub type ClockMinute = Int where 0 <= it < minutes_per_day

// The start or end of a blocked time, or a time that's shown to someone, which may be 24:00.
pub type Minute = Int where 0 <= it <= minutes_per_day

// The start or end of a span. From 1440 on, it's on the next calendar day.
//
// Without the message, `json.decode` would say that a saved time "must be 0 to 2879". That would
// mislead, since a summary only accepts the 24 hours from its own day start.
pub type DayMinute = Int where 0 <= it < 2 * minutes_per_day, "is outside its day"

// Writes a time such as "06:30" or "24:00".
pub fn clock_time(minute: Minute) -> Text {
  "{(minute / 60).zero_pad(2)}:{(minute % 60).zero_pad(2)}"
}
