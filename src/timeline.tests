test "the calendar's ends are those of a date" {
  whole = Span { start: calendar_start, end: calendar_end, status: :not_subscribed }
  expect "{whole.first_date()} {whole.last_date()}" == "0000-01-01 9999-12-31"
}

test "days with the same status make one span" {
  var timeline = Timeline.new()
  timeline.extend(0, :not_subscribed)
  timeline.extend(10, :access(0))
  timeline.extend(31, :access(0))
  timeline.extend(59, :access(1))
  expect timeline.spans.map(span => (span.end, span.status))
    == [(0, :not_subscribed), (31, :access(0)), (59, :access(1))]
}

test "each day is found in its own span" (lengths: List<u8>) {
  var timeline = Timeline.new()
  for grant, length in lengths { timeline.extend(timeline.end + length + 1, :access(grant)) }

  for span in timeline.spans {
    expect timeline.span_on(span.start) == span and timeline.span_on(span.end - 1) == span
  }
}
