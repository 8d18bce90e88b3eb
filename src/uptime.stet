// When a detector was working. All the working time in the program comes from here.

// Microseconds since 1970, in the range of a Moment.
pub type Instant = Int where -(1 << 59) <= it <= 1 << 59

// A stretch of working time, which includes its start but not its end.
pub data Period { start: Instant, end: Instant } where start < end

pub fn Period.length(self) -> Int { @end - @start }

// A period, with the working time that came before it.
data Entry { period: Period, worked_before: Int }

// A run's working periods, in order of time.
pub type Uptime { entries: List<Entry> = [], pub readonly total: Int = 0 }
  // The working time is the sum of the periods, and no two of them share an instant. So neither the
  // gaps between them nor any instant twice can be part of it.
  claim @total == @entries.sum(entry => entry.period.end - entry.period.start)
  claim every later in 0..@entries.size {
    every earlier in 0..later { @entries[earlier].period.end <= @entries[later].period.start }
  }
  claim @total >= 0
  claim every at, entry in @entries {
    entry.worked_before == @entries[..at].sum(done => done.period.end - done.period.start)
  }
  claim every entry in @entries {
    0 <= entry.worked_before <= @total - (entry.period.end - entry.period.start)
  }

pub fn Uptime.new() -> Uptime {
  claim result.total == 0
  claim every instant: Int { not result.is_on(instant) }

  Uptime {}
}

pub spec fn Uptime.is_on(self, instant: Int) -> Bool {
  any entry in @entries { entry.period.start <= instant < entry.period.end }
}

// Adds a period after the others. Returns false if it begins before the last one has ended.
pub fn Uptime.append(edit self, period: Period) -> Bool {
  claim result == every entry in old @entries { entry.period.end <= period.start }
  claim @total == old @total + if result { period.end - period.start } else { 0 }
  claim every instant: Int {
    @is_on(instant)
      == ((old self).is_on(instant) or (result and period.start <= instant < period.end))
  }

  if @entries.last() is some(last) and period.start < last.period.end { return false }
  @entries.push(Entry { period, worked_before: @total })
  @total += period.length()
  true
}

pub fn Uptime.periods(self) -> List<Period> { @entries.map(entry => entry.period) }

// When the detector first came on, if it ever did.
pub fn Uptime.start(self) -> Instant? {
  claim if result is some(first) { @is_on(first) }
  claim every instant: Int {
    if @is_on(instant) { result is some(first) and first <= instant }
  }

  @entries.first()?.period.start
}

// Reads a clock that runs only while the detector works. Returns none if it was off.
pub fn Uptime.worked_by(self, instant: Instant) -> Int? {
  claim (result is not none) == @is_on(instant)
  claim if result is some(worked) { 0 <= worked < @total }

  begun = @entries.partition_point(entry => entry.period.start <= instant)
  if begun == 0 { return none }
  entry = @entries[begun - 1]
  if instant >= entry.period.end { return none }
  entry.worked_before + (instant - entry.period.start)
}

// How much of the periods lies before an instant.
pub spec fn Uptime.time_before(self, instant: Int) -> Int {
  claim result == 0 or any earlier: Int { earlier < instant and @is_on(earlier) }
  claim result == @total or any later: Int { later >= instant and @is_on(later) }

  prove every entry in @entries { @is_on(entry.period.start) and @is_on(entry.period.end - 1) }

  @entries.sum(entry => max(min(instant, entry.period.end) - entry.period.start, 0))
}

// The working time that came before an instant, whether or not the detector was on then.
pub fn Uptime.worked_before(self, instant: Instant) -> Int {
  claim 0 <= result <= @total
  claim result == @time_before(instant)

  begun = @entries.partition_point(entry => entry.period.start <= instant)
  if begun == 0 { return 0 }
  entry = @entries[begun - 1]
  entry.worked_before + (instant.clamp(entry.period.start, entry.period.end) - entry.period.start)
}

// When half of the working time was done, counting the middle microsecond of an odd one.
pub fn Uptime.middle(self) -> Instant? {
  half = @total - @total / 2
  entry = try @entries.last_where(entry => entry.worked_before <= half)
  Instant(entry.period.start + (half - entry.worked_before))
}

pub fn hours(micros: Int) -> F64 {
  claim -3e9 <= result <= 3e9  // It's finite, so a rate of 0 times it is 0.

  // The prover only bounds a conversion to a float if it's given a range narrower than Int's.
  prove -1e19 <= F64(micros) <= 1e19 by { cases Int.min_value() < micros < Int.max_value() }
  F64(micros) / F64((1h).micros())
}
