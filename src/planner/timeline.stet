// How much of one resource is in use over time. The resource is an oven, or all the cooks together.
import ../meal { Time }

// So many racks at a temperature, or so many cooks, for whom `degrees` is always 0.
pub data Need { amount: Int, degrees: Int = 0 }

// It lasts until the next span. `degrees` means nothing while `used` is 0.
data Span { from: Time, used: Int = 0, degrees: Int = 0 }

// The spans cover all of time, and nothing is in use in the first or the last.
pub type Timeline { pub readonly capacity: Int, spans: List<Span> }
  claim are_in_order(@spans)

spec fn are_in_order(spans: [Span]) -> Bool {
  spans.size > 0 and spans[0].from == Int.min_value() and every j in 0..spans.size {
    every i in 0..j { spans[i].from < spans[j].from }
  }
}

spec fn covers(spans: [Span], at: Int, time: Int) -> Bool {
  0 <= at < spans.size
    and (at == 0 or spans[at].from <= time)
    and (at + 1 == spans.size or time < spans[at + 1].from)
}

spec fn position_of(spans: [Span], time: Int) -> Int {
  opaque

  require spans.size > 0
  claim covers(spans, result, time)

  last = spans.size - 1
  if last == 0 or spans[last].from <= time { last } else { position_of(spans[..last], time) }
}

// The claims below describe a timeline by these two, at each instant.
pub spec fn Timeline.used_at(self, time: Int) -> Int { @spans[position_of(@spans, time)].used }

pub spec fn Timeline.degrees_at(self, time: Int) -> Int {
  @spans[position_of(@spans, time)].degrees
}

pub spec fn Timeline.can_take(self, time: Int, amount: Int, degrees: Int) -> Bool {
  @used_at(time) + amount <= @capacity and (@used_at(time) == 0 or @degrees_at(time) == degrees)
}

pub spec fn Timeline.is_free(self, start: Int, end: Int, amount: Int, degrees: Int) -> Bool {
  every time: Int {
    if start <= time < end { @can_take(time, amount, degrees) }
  }
}

pub fn Timeline.new(capacity: Int) -> Timeline {
  claim result.capacity == capacity and every time: Int { result.used_at(time) == 0 }

  Timeline { capacity, spans: [Span { from: Int.min_value() }] }
}

pub fn Timeline.book(edit self, start: Time, end: Time, need: Need) {
  claim @capacity == old @capacity
  claim every time: Int {
    is_during = start <= time < end
    @used_at(time) == (old self).used_at(time) + (if is_during { need.amount } else { 0 })
      and @degrees_at(time) == if is_during { need.degrees } else { (old self).degrees_at(time) }
  }

  first = @split(start)
  last = @split(end)
  spec before = @spans
  for at in first..last {
    invariant @spans.size == before.size and every i, span in before {
      is_done = first <= i < at
      @spans[i].from == span.from
        and @spans[i].used == span.used + (if is_done { need.amount } else { 0 })
        and @spans[i].degrees == if is_done { need.degrees } else { span.degrees }
    }

    @spans[at].used += need.amount
    @spans[at].degrees = need.degrees
  }

  prove every time: Int { position_of(@spans, time) == position_of(before, time) }
}

pub fn Timeline.release(edit self, start: Time, end: Time, need: Need) {
  claim @capacity == old @capacity
  claim every time: Int {
    @used_at(time) == (old self).used_at(time) - (if start <= time < end { need.amount } else { 0 })
      and @degrees_at(time) == (old self).degrees_at(time)
  }

  first = @split(start)
  last = @split(end)
  spec before = @spans
  for at in first..last { @spans[at].used -= need.amount }

  prove every time: Int { position_of(@spans, time) == position_of(before, time) }
}

pub fn Timeline.is_in_use(self, time: Time) -> Bool { @spans[@span_at(time)].used > 0 }

pub fn Timeline.has_room(self, time: Time, need: Need) -> Bool {
  claim result == @can_take(time, need.amount, need.degrees)

  @admits(@spans[@span_at(time)], need)
}

// The earliest time, from this one on, after which there's room for this many seconds on end.
pub fn Timeline.earliest_start(self, from: Time, seconds: Int, need: Need) -> Time {
  require need.amount <= @capacity
  claim result >= from and @is_free(result, result + seconds, need.amount, need.degrees)
  claim if seconds > 0 {
    every sooner in from..result {
      not @is_free(sooner, sooner + seconds, need.amount, need.degrees)
    }
  }

  var start = from
  first = @span_at(from)
  for at in first..@spans.size {
    invariant every time: Int {
      if start <= time and position_of(@spans, time) < at {
        @can_take(time, need.amount, need.degrees)
      }
    }

    span = @spans[at]
    if span.from >= start + seconds { break }
    if not @admits(span, need) {
      prove if seconds > 0 and at + 1 < @spans.size {
        every sooner in start..@spans[at + 1].from {
          position_of(@spans, max(sooner, span.from)) == at
            and not @can_take(max(sooner, span.from), need.amount, need.degrees)
        }
      }

      start = @spans[at + 1].from
    }
  }

  start
}

// The latest time, up to the deadline, before which there's room for this many seconds on end.
pub fn Timeline.latest_end(self, deadline: Time, seconds: Int, need: Need) -> Time {
  require need.amount <= @capacity
  claim result <= deadline
  claim @is_free(result - seconds, result, need.amount, need.degrees)
  claim if seconds > 0 {
    every later in result + 1..deadline + 1 {
      not @is_free(later - seconds, later, need.amount, need.degrees)
    }
  }

  var end = deadline
  for at in reverse 0..@span_at(deadline - 1) + 1 {
    invariant end <= deadline
    invariant at == 0 or position_of(@spans, end - 1) >= at - 1
    invariant every time: Int {
      if time < end and position_of(@spans, time) >= at {
        @can_take(time, need.amount, need.degrees)
      }
    }

    invariant at == 0 or at == @spans.size or @spans[at].from > end - seconds or seconds <= 0
    invariant if seconds > 0 {
      every later in end + 1..deadline + 1 {
        not @is_free(later - seconds, later, need.amount, need.degrees)
      }
    }

    span = @spans[at]
    prove if seconds > 0 and not @admits(span, need) {
      every later in span.from + 1..end + 1 {
        last = if at + 1 < @spans.size { min(later, @spans[at + 1].from) - 1 } else { later - 1 }
        position_of(@spans, last) == at and not @can_take(last, need.amount, need.degrees)
      }
    }

    if not @admits(span, need) { end = span.from } else if span.from <= end - seconds { break }
  }

  end
}

fn Timeline.admits(self, span: Span, need: Need) -> Bool {
  span.used + need.amount <= @capacity and (span.used == 0 or span.degrees == need.degrees)
}

fn Timeline.span_at(self, time: Time) -> Size {
  claim result == position_of(@spans, time)

  @spans.partition_point(span => span.from <= time) - 1
}

// Makes a span begin at this time, and returns its position.
fn Timeline.split(edit self, time: Time) -> Size {
  claim @capacity == old @capacity and result < @spans.size and @spans[result].from == time
  claim every at, span in old @spans {
    if span.from <= time { at <= result and @spans[at].from == span.from } else { result <= at }
  }

  claim every other: Int {
    @used_at(other) == (old self).used_at(other)
      and @degrees_at(other) == (old self).degrees_at(other)
  }

  at = @span_at(time)
  if @spans[at].from == time { return at }
  @spans.insert(at + 1, Span { ..@spans[at], from: time })

  at + 1
}
