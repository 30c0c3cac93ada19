// What each color means, wherever it's used.
import extra/tui { Style }
import ./holds { Course }

pub const plain = Style {}
pub const faint = Style { dim: true }
pub const strong = Style { bold: true }
pub const player = Style { color: :cyan, bold: true }
pub const partner = Style { color: :magenta, bold: true }
pub const goal = Style { color: :yellow, bold: true }
pub const done = Style { color: :green, bold: true }
pub const trouble = Style { color: :red, bold: true }

pub fn for_hold(course: Course, index: Size) -> Style {
  if index < course.passed.size { done } else if index == course.passed.size { goal } else { faint }
}
