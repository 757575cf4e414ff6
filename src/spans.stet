// Stretches of time, to the minute.

import json { Json }

// Minutes since 1970 began, in UTC. This reaches a little beyond the year 9999.
pub type Minute = Int where 0 <= it <= 5_000_000_000

// From `start` up to, but not including, `end`.
pub data Span { start: Minute, end: Minute } where start < end

pub const hour = 60
pub const day = 24 * hour
pub const week = 7 * day

pub fn Span.minutes(self) -> Int { @end - @start }
pub fn Span.overlaps(self, other: Span) -> Bool { @start < other.end and other.start < @end }
pub fn Span.contains(self, other: Span) -> Bool { @start <= other.start and other.end <= @end }

// The minute that `moment` falls in.
pub fn minute_of(moment: Moment) -> Minute { Minute(moment.seconds().floor_div(60)) }
pub fn moment_of(minute: Minute) -> Moment { Moment.from_seconds(minute * 60) }

// A span as clients write it.
pub data Hours is Json { start: Moment, end: Moment }
  where is_whole_minute(start) and is_whole_minute(end) and start < end,
    "has to run forward, in whole minutes"

fn is_whole_minute(moment: Moment) -> Bool {
  moment.micros() % 60_000_000 == 0 and Minute.of(moment.seconds() / 60) is not none
}

pub fn Hours.span(self) -> Span { Span { start: minute_of(@start), end: minute_of(@end) } }
pub fn Span.hours(self) -> Hours { Hours { start: moment_of(@start), end: moment_of(@end) } }
