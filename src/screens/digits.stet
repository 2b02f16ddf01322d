// Figures that can be read from across a kitchen.
import extra/tui { Frame, Style }

// No reading is wider than "59:59".
const max_dots = 17

// A small figure has two dots to a cell, and a large one has two cells to a dot.
pub table Scale | rows: Size | dot_columns: Size {
  small         | 3          | 1
  large         | 5          | 2
}

pub fn Scale.columns(self) -> Int { max_dots * @dot_columns }

// Five rows of dots, parted by slashes.
table dots(char: Char) -> Str {
  '0'  => "###/# #/# #/# #/###"
  '1'  => " # /## / # / # /###"
  '2'  => "###/  #/###/#  /###"
  '3'  => "###/  #/ ##/  #/###"
  '4'  => "# #/# #/###/  #/  #"
  '5'  => "###/#  /###/  #/###"
  '6'  => "###/#  /###/# #/###"
  '7'  => "###/  #/  #/ # / # "
  '8'  => "###/# #/###/# #/###"
  '9'  => "###/# #/###/  #/###"
  ':'  => " /#/ /#/ "
  '+'  => "   / # /###/ # /   "
  'd'  => "  #/  #/###/# #/###"
  'h'  => "#  /#  /###/# #/# #"
  'm'  => "     /     /#### /# # #/# # #"
  'N'  => "#   #/##  #/# # #/#  ##/#   #"
  'O'  => " ### /#   #/#   #/#   #/ ### "
  'W'  => "#   #/#   #/# # #/## ##/#   #"
  else => "   /   /###/   /   "
}

table half_blocks(upper: Bool, lower: Bool) -> Str {
  true  | true  => "█"
  true  | false => "▀"
  false | true  => "▄"
  false | false => " "
}

// The time that's left, or with a plus sign, the time by which it has run out.
pub fn reading(seconds_left: Int) -> Text {
  seconds = seconds_left.abs()
  (minutes, hours, days) = (seconds / 60, seconds / 3600, seconds / 86_400)
  sign = if seconds_left < 0 { "+" } else { "" }
  if minutes < (if seconds_left < 0 { 10 } else { 60 }) {
    "{sign}{minutes}:{(seconds % 60).zero_pad(2)}"
  } else if hours == 0 {
    "{sign}{minutes}m"
  } else if hours < 10 and seconds_left > 0 {
    "{hours}h{(minutes % 60).zero_pad(2)}"
  } else if hours < 48 {
    "{sign}{hours}h"
  } else {
    "{sign}{days}d"
  }
}

// Draws the text against the right edge of a box that's as large as the scale says.
pub fn draw(edit frame: Frame, left: Int, top: Int, text: Str, scale: Scale, style: Style) {
  glyphs = text.char_list().map(char => dots(char).split('/').list())
  picture = List.filled_by(5, row => glyphs.map(glyph => glyph[row]).join(" "))
  column = left + scale.columns() - picture[0].size * scale.dot_columns
  for row in 0..scale.rows {
    line = match scale {
      :large => picture[row].replace(" ", "  ").replace("#", "██")
      :small => List
        .filled_by(picture[0].size, dot => {
          half_blocks(picture[2 * row][dot] == '#', row < 2 and picture[2 * row + 1][dot] == '#')
        })
        .join("")
    }

    frame.put(column, top + row, line, style)
  }
}

expect [0, 3599, 3600, 36_000, 200_000].map(reading) == ["0:00", "59:59", "1h00", "10h", "2d"]
expect [-1, -599, -600, -3600].map(reading) == ["+0:01", "+9:59", "+10m", "+1h"]

test "small figures are drawn in half blocks" {
  var frame = Frame.new((17, 3))
  draw(edit frame, 0, 0, "20:48", :small, Style {})
  expect frame.text().lines() == ["▀▀█ █▀█ ▄ █ █ █▀█", "█▀▀ █ █ ▄ ▀▀█ █▀█", "▀▀▀ ▀▀▀     ▀ ▀▀▀"]
}
