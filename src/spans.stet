// Stretches of time, to the minute.

// Minutes since 1970 began, in UTC. This reaches a little beyond the year 9999.
pub type Minute = Int where 0 <= it <= 5_000_000_000

// From `start` up to, but not including, `end`.
pub data Span { start: Minute, end: Minute } where start < end

pub const hour = 60
pub const day = 24 * hour
pub const week = 7 * day

pub fn Span.minutes(self) -> Int { @end - @start }
pub fn Span.overlaps(self, other: Span) -> Bool { @start < other.end and other.start < @end }

// The minute that `moment` falls in.
pub fn minute_of(moment: Moment) -> Minute { Minute(moment.seconds().floor_div(60)) }
pub fn moment_of(minute: Minute) -> Moment { Moment.from_seconds(minute * 60) }
