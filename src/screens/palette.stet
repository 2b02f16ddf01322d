// Each dish has a color and a letter, which are the same on every screen. The letter is for
// terminals without color, and for blocks that are too narrow for a name.
import extra/tui { Color, Style }
import ../meal { Progress }

pub const muted = Style { dim: true }
pub const strong = Style { bold: true }
pub const good = Style { color: :green, bold: true }
pub const caution = Style { color: :yellow, bold: true }
pub const alarm = Style { color: :red, bold: true }

pub fn lateness(is_late: Bool) -> Style {
  if is_late { alarm } else { good }
}

const dish_colors: [u8; 10] = [174, 179, 111, 209, 108, 80, 176, 187, 141, 149]

pub fn color(dish: Size) -> Color { :numbered(dish_colors[dish % dish_colors.size]) }

pub fn sign(progress: Progress) -> Char {
  match progress {
    :underway(_) => '▸'
    :done(_) => '✓'
    :waiting | :put_off(_) => ' '
  }
}

// A to Z, and then A2 to Z2 and so on.
pub fn letter(dish: Size) -> Text {
  first = Char(u8(Int('A') + dish % 26))
  if dish < 26 { "{first}" } else { "{first}{dish / 26 + 1}" }
}

expect [letter(0), letter(25), letter(26)] == ["A", "Z", "A2"]
