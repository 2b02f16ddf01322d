// How much of one resource is in use over time. The resource is an oven, or all the cooks together.
import ../meal { Time }

// So many racks at a temperature, or so many cooks, for whom `degrees` is always 0.
pub data Need { amount: Int, degrees: Int = 0 }

// It lasts until the next span. `degrees` means nothing while `used` is 0.
data Span { from: Time, used: Int = 0, degrees: Int = 0 }

// The spans cover all of time, and nothing is in use in the first or the last.
pub type Timeline { pub readonly capacity: Int, spans: List<Span> }

pub fn Timeline.new(capacity: Int) -> Timeline {
  Timeline { capacity, spans: [Span { from: Int.min_value() }] }
}

pub fn Timeline.book(edit self, start: Time, end: Time, need: Need) {
  first = @split(start)
  for at in first..@split(end) {
    @spans[at].used += need.amount
    @spans[at].degrees = need.degrees
  }
}

pub fn Timeline.release(edit self, start: Time, end: Time, need: Need) {
  first = @split(start)
  for at in first..@split(end) { @spans[at].used -= need.amount }
}

pub fn Timeline.is_in_use(self, time: Time) -> Bool { @spans[@span_at(time)].used > 0 }

pub fn Timeline.has_room(self, time: Time, need: Need) -> Bool {
  @admits(@spans[@span_at(time)], need)
}

// The earliest time, from this one on, after which there's room for this many seconds on end.
pub fn Timeline.earliest_start(self, from: Time, seconds: Int, need: Need) -> Time {
  require need.amount <= @capacity

  var start = from
  for at in @span_at(from)..@spans.size {
    span = @spans[at]
    if span.from >= start + seconds { break }
    if not @admits(span, need) { start = @spans[at + 1].from }
  }

  start
}

// The latest time, up to the deadline, before which there's room for this many seconds on end.
pub fn Timeline.latest_end(self, deadline: Time, seconds: Int, need: Need) -> Time {
  require need.amount <= @capacity

  var end = deadline
  for at in reverse 0..=@span_at(deadline - 1) {
    span = @spans[at]
    if not @admits(span, need) { end = span.from } else if span.from <= end - seconds { break }
  }

  end
}

fn Timeline.admits(self, span: Span, need: Need) -> Bool {
  span.used + need.amount <= @capacity and (span.used == 0 or span.degrees == need.degrees)
}

fn Timeline.span_at(self, time: Time) -> Size {
  @spans.partition_point(span => span.from <= time) - 1
}

// Makes a span begin at this time, and returns its position.
fn Timeline.split(edit self, time: Time) -> Size {
  at = @span_at(time)
  if @spans[at].from == time { return at }
  @spans.insert(at + 1, Span { ..@spans[at], from: time })
  at + 1
}
