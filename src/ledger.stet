// The days that an account has been granted, and the timeline on which they're delivered.
// Grants are delivered one at a time, oldest first, so two of them never share a day.
import ./timeline {
  Midnight, Status, Timeline, calendar_end, calendar_start, covered_until, days_delivered,
  last_unpaused, times_begun,
}

pub type Source = trial | payment | gift
pub type Days = Int where 1 <= it <= calendar_end - calendar_start

// Days of a plan, which the history's entry with this number bought or gave.
pub data Grant {
  entry: Size,
  source: Source,
  plan: Text,
  days: Days,
  grace_days: Size = 0,  // the days before those, which the customer had as grace and then paid for
  extension_days: Size = 0,  // how many of a trial's `days` were added by later entries
}

pub type Ledger {
  pub readonly timeline: Timeline = Timeline.new(),
  pub readonly grants: List<Grant> = [],
  pub readonly days_left: Int = 0,
  current: Size = 0,  // the position of the first grant that has days left
  used: Size = 0,     // how many of that grant's days have been delivered
  // When each grant began, if it has. Any grace that it paid for is its beginning.
  first_days: List<Int?> = [],
}
  claim @first_days.size == @grants.size
  claim @current <= @grants.size
  claim if @current < @grants.size { @used < @grants[@current].days } else { @used == 0 }
  claim @days_left == @grants[@current..].sum(grant => grant.days) - @used
  claim @days_left >= 0 and (@days_left == 0) == (@current == @grants.size)

  // Each granted day is on the timeline once or is still owed, and no other day gives access.
  claim every at: Int {
    days_delivered(@timeline.spans, at)
      == if 0 <= at < @current { @grants[at].days } else if at == @current { @used } else { 0 }
  }

  // Yesterday's grant is still being delivered, or else the next one hasn't begun.
  claim if @timeline.spans.last()?.status is some(:access(at)) {
    at == @current or (at + 1 == @current and @used == 0)
  }

  // A grant's days begin just once, so only a pause ever comes between two of them.
  claim every at: Size {
    times_begun(@timeline.spans, at)
      == if at < @current or (at == @current and @used > 0) { 1 } else { 0 }
  }
  claim if @used > 0 { last_unpaused(@timeline.spans) == :access(@current) }
  claim if last_unpaused(@timeline.spans) is some(:access(at)) {
    at < @current or (at == @current and @used > 0)
  }

  claim begin_on(@first_days, @grants, @timeline)
  claim every span in @timeline.spans {
    if span.status is :access(at) { at < @grants.size }
  }

// A grant's first day is the first that the timeline shows for it, unless it paid for grace.
spec fn begin_on(first_days: [Int?], grants: [Grant], timeline: Timeline) -> Bool {
  opaque

  every at, grant in grants {
    if first_days.get(at) is some(some(first)) {
      grant.grace_days > 0
        or (timeline.shows(first, :access(at)) and timeline.gives_none_before(at, first))
    } else {
      grant.grace_days == 0 and timeline.gives_none_before(at, timeline.end)
    }
  }
}

// The grant at this position has that many more days, and nothing else about any grant has changed.
pub spec fn is_extended(before: [Grant], after: [Grant], at: Int, days: Int) -> Bool {
  before.get(at) is some(was)
    and after.get(at) is some(now)
    and after == before[..at] + [now] + before[at + 1..]
    and now == Grant { ..was, days: now.days, extension_days: now.extension_days }
    and now.days == was.days + days
    and now.extension_days == was.extension_days + days
}

internal fn Ledger.new() -> Ledger { Ledger {} }

// The first day that the timeline doesn't have yet.
pub fn Ledger.today(self) -> Midnight { @timeline.end }

pub spec fn Ledger.covered_until(self) -> Int { covered_until(@timeline.spans) }

// Returns how many of a grant's days haven't been delivered yet.
pub fn Ledger.days_owed(self, at: Size) -> Int {
  require at < @grants.size

  claim days_delivered(@timeline.spans, at) + result == @grants[at].days
  claim result >= 0
  claim if @days_left == 0 { result == 0 }

  if at < @current {
    0
  } else if at == @current {
    @grants[at].days - @used
  } else {
    @grants[at].days
  }
}

pub spec fn Ledger.first_day(self, at: Int) -> Int? { try @first_days.get(at) }

// Returns the first day of a payment or a gift, if it runs unbroken right up to `end`, the day on
// which the next grant starts. One that hasn't begun does so, as things stand.
internal fn Ledger.start_of_run(self, at: Size, end: Int) -> Int? {
  require at < @grants.size

  grant = @grants[at]
  start = end - grant.grace_days - grant.days
  if grant.source is :trial or (@first_days[at] else start) != start { none } else { start }
}

internal fn Ledger.add(edit self, take grant: Grant) {
  claim @grants == old @grants + [old grant]
  claim @days_left == old @days_left + (old grant).days
  claim @timeline == old @timeline
  claim if (old grant).grace_days > 0 {
    @first_day(old @grants.size) == @today() - (old grant).grace_days
  }

  first_day: Int? = if grant.grace_days > 0 { @today() - grant.grace_days } else { none }
  @first_days.push(first_day)
  @days_left += grant.days
  @grants.push(grant)
}

// This is true if more days of the grant would carry on from those that it has: some are still
// owed, or the last was yesterday.
internal fn Ledger.can_extend(self, at: Size) -> Bool {
  at >= @current or @timeline.spans.last()?.status == :access(at)
}

// Adds days to the end of a grant, which puts off the grants behind it.
internal fn Ledger.extend(edit self, at: Size, days: Days) {
  require at < @grants.size, @can_extend(at)

  claim is_extended(old @grants, @grants, at, days)
  claim @days_left == old @days_left + days
  claim @timeline == old @timeline

  if at < @current {
    // It ran out yesterday, so the next grant hasn't begun.
    @current = at
    @used = @grants[at].days
  }

  @grants[at].days += days
  @grants[at].extension_days += days
  @days_left += days
}

// Delivers the oldest grant's days, until they run out or `limit` is reached.
internal fn Ledger.deliver(edit self, limit: Midnight) {
  require @days_left > 0, @today() < limit

  claim old @today() < @today() <= limit
  claim old @days_left - @days_left == @today() - old @today()
  claim @covered_until() == @today()
  claim @grants == old @grants
  claim every day: Int, entry: Size {
    @timeline.has_grace(day, entry) == (old @timeline).has_grace(day, entry)
  }

  owed = @grants[@current].days - @used
  days = min(owed, limit - @today())
  today = @today()
  if @first_days[@current] is none { @first_days[@current] = today }
  @timeline.extend(today + days, :access(@current))
  @days_left -= days
  if days == owed {
    @current += 1
    @used = 0
  } else {
    @used += days
  }
}

// Lets the days up to `end` pass without using any grant's days.
internal fn Ledger.wait(edit self, end: Midnight, status: Status) {
  require @today() < end, status is not :access(_)
  proved require status is :paused(_) or @days_left == 0

  claim @today() == end
  claim @covered_until() == if status is :paused(_) { end } else { (old self).covered_until() }
  claim @timeline.spans.last() is some(last) and last.status == status
  claim @days_left == old @days_left and @grants == old @grants
  claim every day: Int, entry: Size {
    @timeline.has_grace(day, entry)
      == ((old @timeline).has_grace(day, entry)
        or (status == :grace(entry) and old @today() <= day < end))
  }

  @timeline.extend(end, status)
}
