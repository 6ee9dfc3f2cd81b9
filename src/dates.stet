// The times that registrars state for what they record.
import error

// How far a camera's or a client's clock may be ahead of the server's.
const max_clock_skew = 5m

// The start of the year 0 in UTC. RFC 3339 can't write an earlier time, but an offset can reach
// one.
const earliest = Moment.from_seconds(-62_167_219_200)

// A record is of something that has happened, so a later date is a mistake.
pub fn require_past(stated: Moment, now: Moment) {
  if stated > now + max_clock_skew {
    fail error.new(422, "that time is in the future", code: "in_future")
  }

  if stated < earliest {
    fail error.new(422, "that time is before the year 0", code: "too_early")
  }
}
