// The chart of a plan, with time running to the right and a lane for every oven and cook.
import zone { Zone }
import extra/tui { Frame, Style }
import ../meal { Booking, Time }
import ../plan { Plan }
import ../wording
import ./palette

// A larger oven is drawn with a track for each dish, and not for each rack.
const max_drawn_racks = 6

const max_title_columns = 14
const tick_minutes = [1, 5, 10, 15, 30, 60, 120, 240, 720, 1440]

// A track is one row of blocks.
data Block { at: Size, track: Size }
data Lane { title: Text, note: Text, tracks: Size, blocks: List<Block> }

// The times that are in view, and the columns that they take up.
data Window { from: Time, seconds: Int, left: Int, columns: Int }

// A time that's out of view gets the column at that edge.
fn Window.column(self, time: Time) -> Int {
  @left + (time - @from).clamp(0, @seconds) * @columns / @seconds
}

fn Window.shows(self, time: Time) -> Bool { @from <= time <= @from + @seconds }

// Each level of zoom halves the time in view, around the selected step.
pub data Viewpoint { now: Time, selected: Size, zoom: Size }

pub fn draw(edit frame: Frame, plan: Plan, local: Zone, view: Viewpoint) {
  lanes = lanes_of(plan)
  widest = lanes.map(lane => max(tui.display_width(lane.title), lane.note.size)).max() else return
  left = min(widest, max_title_columns) + 2
  window = window_of(plan, view, left, frame.columns - left - 1)

  // Several courses are named in a row of their own, under the axis.
  heading_rows = if plan.serve_times.size > 1 { 2 } else { 1 }
  if window.columns < 1 or frame.rows <= heading_rows { return }

  // Spare rows go first between the lanes, and then into taller blocks.
  room = frame.rows - heading_rows
  tracks = lanes.sum(lane => lane.tracks)
  gap = if tracks + lanes.size - 1 <= room { 1 } else { 0 }
  height = ((room - gap * (lanes.size - 1)) / tracks).clamp(1, 3)
  scrolled = if tracks > room { max(selected_track(lanes, view) - room + 1, 0) } else { 0 }

  var body = Frame.new((frame.columns, room)), top = -scrolled
  for lane in lanes {
    draw_lane(edit body, plan, view, window, lane, top, height)
    top += lane.tracks * height + gap
  }

  if scrolled > 0 { body.put(left - 1, 0, "↑", palette.caution) }
  if scrolled < tracks - room { body.put(left - 1, room - 1, "↓", palette.caution) }
  frame.put_frame(0, heading_rows, body)
  draw_courses(edit frame, plan, local, window, heading_rows - 1)
  draw_axis(edit frame, local, view, window)
}

fn lanes_of(plan: Plan) -> List<Lane> {
  var lanes = List<Lane>()
  for oven, racks in plan.meal.kitchen.ovens {
    draws_racks = racks <= max_drawn_racks
    var lane = pack(plan, "Oven {oven + 1}", booking => {
      heat = booking.task.step.heat else return 0
      if booking.slot.oven != oven { 0 } else if draws_racks { heat.racks } else { 1 }
    })

    lane.note = racks.with_noun("rack", "racks")
    if draws_racks { lane.tracks = max(lane.tracks, racks) }
    lanes.push(lane)
  }

  for cook, name in plan.meal.kitchen.cooks {
    lanes.push(pack(plan, name, booking => if booking.slot.cooks.has(Size(cook)) { 1 } else { 0 }))
  }

  unattended = pack(plan, "Standing", booking => {
    if booking.slot.cooks.is_empty() and booking.slot.oven is none { 1 } else { 0 }
  })

  if not unattended.blocks.is_empty() { lanes.push(unattended) }
  lanes
}

// Gives each step the first tracks that are free when it starts.
fn pack(plan: Plan, title: Str, tracks_needed: fn(Booking) -> Int) -> Lane {
  var free_at = List<Time>(), blocks = List<Block>()
  for at in plan.running_order {
    slot = plan.bookings[at].slot
    for _ in 0..tracks_needed(plan.bookings[at]) {
      track = free_at.find_where(time => time <= slot.start) else free_at.size
      free_at.grow_to(max(free_at.size, track + 1), 0)
      free_at[track] = max(slot.end, slot.start + 1)
      blocks.push(Block { at, track })
    }
  }

  Lane { title, note: "", tracks: max(free_at.size, 1), blocks }
}

fn selected_track(lanes: [Lane], view: Viewpoint) -> Int {
  var above = 0
  for lane in lanes {
    if lane.blocks.first_where(block => block.at == view.selected) is some(block) {
      return above + block.track
    }

    above += lane.tracks
  }

  0
}

fn window_of(plan: Plan, view: Viewpoint, left: Int, columns: Int) -> Window {
  starts = plan.bookings.map(booking => booking.slot.start)
  first = min(starts.min() else plan.serve_times[0], plan.serve_times[0] - 1800)
  last = plan.serve_times[plan.serve_times.size - 1]
  seconds = (last - first) >> view.zoom
  middle = plan.bookings.get(view.selected)?.slot.start else first
  Window { from: (middle - seconds / 3).clamp(first, last - seconds), seconds, left, columns }
}

fn draw_lane(
  edit frame: Frame,
  plan: Plan,
  view: Viewpoint,
  window: Window,
  lane: Lane,
  top: Int,
  height: Int,
) {
  rows = lane.tracks * height
  if top + rows <= 0 or top >= frame.rows { return }

  frame.put(1, top, tui.truncate(lane.title, window.left - 2), palette.strong)
  if rows > 1 { frame.put(1, top + 1, lane.note, palette.muted) }
  marked = markers(plan, view)
  for row in top..top + rows {
    frame.put(window.left, row, "·".repeat(window.columns), palette.muted)
    for (time, style) in marked {
      if window.shows(time) { frame.put(window.column(time), row, "│", style) }
    }
  }

  // The selected step is drawn last, since a very short one may share its column.
  for block in lane.blocks.sorted_by(each => each.at == view.selected) {
    draw_block(edit frame, plan, view, window, block.at, top + block.track * height, height)
  }
}

fn draw_block(
  edit frame: Frame,
  plan: Plan,
  view: Viewpoint,
  window: Window,
  at: Size,
  top: Int,
  height: Int,
) {
  Booking { task, slot } = plan.bookings[at]
  if slot.end < window.from or slot.start > window.from + window.seconds { return }

  left = window.column(slot.start)
  width = max(window.column(slot.end) - left, 1)
  dish = plan.meal.dishes[task.dish].name
  heat: Text = if task.step.heat is some(needed) { "{needed.degrees}° " } else { "" }
  state = palette.sign(task.step.progress)
  first_line = "{palette.letter(task.dish)}{state}{heat}{task.step.name}"
  lines: List<Text> = if height > 1 { [first_line, dish] } else { ["{first_line} · {dish}"] }
  is_selected = at == view.selected
  style = Style {
    color: if is_selected { :usual } else { palette.color(task.dish) },
    reverse: true,
    bold: is_selected,
    underline: is_selected,
    dim: task.step.progress is :done(_) and not is_selected,
  }

  // Drawing into a frame of its own cuts the text off at the block's edge.
  var block = Frame.new((width, height))
  for row in 0..height { block.put(0, row, " ".repeat(width), style) }
  for row, line in lines { block.put(0, row, line, style) }

  // A thin edge parts it from the next block.
  if width > 2 {
    for row in 0..height { block.put(width - 1, row, "▕", style) }
  }

  if top >= 0 { frame.put_frame(left, top, block) }
}

// A lone course is also marked where it was asked for. Among several, that would look like another.
fn markers(plan: Plan, view: Viewpoint) -> List<(Time, Style)> {
  var marked = List.filled_by(plan.serve_times.size, course => {
    (plan.serve_times[course], palette.lateness(plan.late_seconds(course) > 0))
  })

  if marked.size == 1 { marked.push((plan.meal.serve_at, palette.good)) }
  marked.push((view.now, palette.caution))
  marked
}

// Each course's mark has its name and time before it, or as much as fits after the mark before.
fn draw_courses(edit frame: Frame, plan: Plan, local: Zone, window: Window, row: Int) {
  var free_from = 0
  for course, time in plan.serve_times {
    if not window.shows(time) { continue }
    (column, clock) = (window.column(time), wording.serving_clock(plan, local, course))
    var labels: List<Text> = [" {clock}", clock]
    if plan.serve_times.size > 1 {
      labels.insert(0, " {wording.short_name(plan.meal.courses[course].name)} {clock}")
    }

    label = wording.first_that_fits(labels, max(column - free_from, 0)) else ""
    style = palette.lateness(plan.late_seconds(course) > 0)
    frame.put(column - tui.display_width(label), row, "{label}╷", style)
    free_from = column + 1
  }
}

fn draw_axis(edit frame: Frame, local: Zone, view: Viewpoint, window: Window) {
  needed = (8 * window.seconds).ceil_div(window.columns * 60)
  step = 60 * (tick_minutes.first_where(minutes => minutes >= needed) else needed.round_up(1440))
  pattern = if step >= 86_400 { "╷%-d %b" } else { "╷%H:%M" }
  offset = local.offset_at(Moment.from_seconds(window.from)).seconds
  var time = (window.from + offset).ceil_div(step) * step - offset
  while window.column(time) + 12 < window.left + window.columns {
    frame.put(
      window.column(time),
      0,
      local.format(pattern, Moment.from_seconds(time)),
      palette.muted,
    )
    time += step
  }

  if window.shows(view.now) { frame.put(window.column(view.now), 0, "▼", palette.caution) }
}
