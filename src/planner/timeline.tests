type Small = Int where 1 <= it <= 12
type OneOrTwo = Int where 1 <= it <= 2

data Request { deadline: Small, seconds: Small, amount: OneOrTwo, degrees: OneOrTwo }

fn fits(booked: [(Time, Time, Need)], time: Time, need: Need) -> Bool {
  inside = booked.filter(((start, end, _)) => start <= time < end).map(entry => entry.2)
  inside.sum(other => other.amount) + need.amount <= 3
    and inside.all(other => other.degrees == need.degrees)
}

test "it finds the same room as trying every second does" (requests: List<Request>) {
  var timeline = Timeline.new(3), booked = List<(Time, Time, Need)>()
  for at, request in requests.first_items(12) {
    need = Need { amount: request.amount, degrees: request.degrees }
    var start: Time = -request.deadline
    while any time in start..start + request.seconds { not fits(booked, time, need) } { start += 1 }
    expect timeline.earliest_start(-request.deadline, request.seconds, need) == start

    var end: Time = request.deadline
    while any time in end - request.seconds..end { not fits(booked, time, need) } { end -= 1 }
    expect timeline.latest_end(request.deadline, request.seconds, need) == end

    timeline.book(end - request.seconds, end, need)
    booked.push((end - request.seconds, end, need))
    if at % 3 == 2 {
      (since, until, released) = booked.remove(0)
      timeline.release(since, until, released)
    }
  }
}
