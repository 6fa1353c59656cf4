// An account's access, day by day, as spans that follow one another from the calendar's first day.
import time

// Days are counted as in `time.DayNumber`, and the calendar has the years 0 to 9999.
pub const calendar_start = -719_528
pub const calendar_end = 2_932_897

// Days or a deadline would run past the calendar's end.
pub data PastCalendar {}

// The midnight that begins a day, or that ends the calendar.
pub type Midnight = Int where calendar_start <= it <= calendar_end

// What holds on a day, and why. An `entry` is the number of the history's entry that caused it.
pub type Status =
  | access(grant: Size)  // a day of the grant at this position in the ledger
  | grace(entry: Size)   // access while a renewal is due, after the payment failed
  | paused(entry: Size)
  | unpaid  // a renewal is due
  | payment_failed(entry: Size)
  | canceled(entry: Size)
  | not_subscribed

// The days from `start` up to, but not including, `end`.
pub data Span { start: Midnight, end: Midnight, status: Status } where start < end

pub fn Span.days(self) -> Int { @end - @start }
pub fn Span.has(self, day: Int) -> Bool { @start <= day < @end }
pub fn Span.first_date(self) -> time.Date { time.Date.from_day_number(@start) }
pub fn Span.last_date(self) -> time.Date { time.Date.from_day_number(@end - 1) }

pub type Timeline {
  pub readonly spans: List<Span> = [],
  pub readonly end: Midnight = calendar_start,
}
  // There are no gaps and no overlaps.
  claim if @spans.is_empty() {
    @end == calendar_start
  } else {
    @spans[0].start == calendar_start and @spans[@spans.size - 1].end == @end
  }
  claim every i in 1..@spans.size { @spans[i - 1].end == @spans[i].start }
  claim every span in @spans { span.end <= @end }
  claim covered_until(@spans) <= @end

// This is true if the day is on the timeline, with this status.
pub spec fn Timeline.shows(self, day: Int, status: Status) -> Bool {
  day < @end
    and every span in @spans { not (span.start <= day < span.end) or span.status == status }
}

// This is true if some span gives the day as grace, after the failure in this entry.
pub spec fn Timeline.has_grace(self, day: Int, entry: Size) -> Bool {
  opaque

  any span in @spans {
    span.start <= day < span.end and span.status == :grace(entry)
  }
}

// This is true if the grant gives no access before this day.
pub spec fn Timeline.gives_none_before(self, grant: Size, day: Int) -> Bool {
  every span in @spans { span.status != :access(grant) or span.start >= day }
}

// Counts the days on which a grant gives access.
pub spec fn days_delivered(spans: [Span], grant: Int) -> Int {
  spans.sum(span => if span.status is :access(given) and given == grant {
    span.end - span.start
  } else {
    0
  })
}

// Returns the status of the latest day that wasn't paused.
pub spec fn last_unpaused(spans: [Span]) -> Status? {
  last = spans.last() else return none
  if last.status is :paused(_) { last_unpaused(spans[..spans.size - 1]) } else { last.status }
}

// Counts the times that a grant's days begin. Coming back from a pause isn't a new beginning.
pub spec fn times_begun(spans: [Span], grant: Size) -> Int {
  claim result >= 0 and (result > 0 or last_unpaused(spans) != :access(grant))

  last = spans.last() else return 0
  earlier = spans[..spans.size - 1]
  begins = last.status == :access(grant) and last_unpaused(earlier) != last.status
  times_begun(earlier, grant) + if begins { 1 } else { 0 }
}

// A grant's days begin twice if any day between two of them is neither one of its own nor paused.
pub proof fn a_break_is_a_new_beginning(
  spans: [Span],
  a: Size,
  between: Size,
  b: Size,
  grant: Size,
) {
  require a < spans.size, spans[a].status == :access(grant)
  decreases spans.size

  spec is_broken = a < between < spans.size
    and spans[between].status != :access(grant)
    and spans[between].status is not :paused(_)

  claim times_begun(spans, grant) >= 1
  claim if is_broken and last_unpaused(spans) == :access(grant) { times_begun(spans, grant) >= 2 }
  claim if is_broken and between < b < spans.size and spans[b].status == :access(grant) {
    times_begun(spans, grant) >= 2
  }

  if a < spans.size - 1 {
    a_break_is_a_new_beginning(spans[..spans.size - 1], a, between, b, grant)
  }
}

// Nothing is owed for a granted day or a paused one. During grace, the renewal stays due.
pub spec fn Status.is_covered(self) -> Bool { self is :access(_) | :paused(_) }

// Returns the end of the latest granted or paused day.
pub spec fn covered_until(spans: [Span]) -> Int {
  claim every span in spans { not span.status.is_covered() or span.end <= result }
  claim result == calendar_start
    or any span in spans { span.status.is_covered() and span.end == result }

  last = spans.last() else return calendar_start
  earlier = covered_until(spans[..spans.size - 1])
  if last.status.is_covered() { max(last.end, earlier) } else { earlier }
}

internal fn Timeline.new() -> Timeline { Timeline {} }

// Gives a status to the days from the timeline's end up to `end`.
internal fn Timeline.extend(edit self, end: Midnight, status: Status) {
  require @end < end

  claim @end == end
  claim @spans.last() is some(last) and last.status == status
  claim covered_until(@spans) == if status.is_covered() { end } else { covered_until(old @spans) }
  claim every day in old @end..end { @shows(day, status) }
  claim every day: Int, earlier: Status {
    if (old self).shows(day, earlier) { @shows(day, earlier) }
  }

  claim every day: Int, entry: Size {
    @has_grace(day, entry)
      == ((old self).has_grace(day, entry) or (status == :grace(entry) and old @end <= day < end))
  }

  claim every grant: Int {
    days_delivered(@spans, grant)
      == days_delivered(old @spans, grant)
        + if status is :access(given) and given == grant { end - old @end } else { 0 }
  }

  claim last_unpaused(@spans)
    == if status is :paused(_) { last_unpaused(old @spans) } else { some(status) }
  claim every grant: Size {
    times_begun(@spans, grant)
      == times_begun(old @spans, grant)
        + if status == :access(grant) and last_unpaused(old @spans) != status { 1 } else { 0 }
  }

  if @spans.last() is some(last) and last.status == status {
    @spans[@spans.size - 1] = Span { start: last.start, end, status }
  } else {
    @spans.push(Span { start: @end, end, status })
  }

  @end = end
}

// Returns the span that a day is in.
pub fn Timeline.span_on(self, day: Midnight) -> Span {
  require day < @end

  claim result.has(day) and @spans.has(result)

  var low = 0, high = @spans.size - 1
  while low < high {
    // There are no gaps, so one of the spans from `low` to `high` has the day.
    invariant 0 <= low <= high < @spans.size and @spans[low].start <= day < @spans[high].end

    middle = (low + high) / 2
    if day < @spans[middle].end { high = middle } else { low = middle + 1 }
  }

  @spans[low]
}
