// The picture's colors. They repeat on a large farm, so a family is also named on its cards, and a
// loop's line also has dashes.
import ./crops { Family }

pub const paper = "#fdfbf5"
pub const ink = "#2b2a26"
pub const faint_ink = "#625e54"
pub const warning = "#b3261e"

pub data Shades { strong: Text, pale: Text }

const family_shades = [
  Shades { strong: "#c2553f", pale: "#f8ddd4" },
  Shades { strong: "#2f8577", pale: "#d2ece5" },
  Shades { strong: "#8360ab", pale: "#e7ddf3" },
  Shades { strong: "#5a8a2b", pale: "#e0eec9" },
  Shades { strong: "#a87c0c", pale: "#f8ebbd" },
  Shades { strong: "#c76a1c", pale: "#fce2c6" },
  Shades { strong: "#3f7cb3", pale: "#d7e7f6" },
  Shades { strong: "#b84d82", pale: "#f7dae8" },
  Shades { strong: "#84674a", pale: "#eadfd1" },
  Shades { strong: "#66727c", pale: "#e0e5e8" },
]

const loop_colors = [
  "#1c5fa8", "#d1491f", "#1b7f4b", "#8e3b9e", "#a67500", "#00838f", "#c2185b", "#5d4037",
]

pub fn of_family(family: Family) -> Shades { family_shades[family.id % family_shades.size] }

pub fn of_loop(number: Size) -> Str { loop_colors[number % loop_colors.size] }

// Returns a loop's `stroke-dasharray`. The lines are solid until the colors run out, and then
// dashed, with one more dot between the dashes each time that the colors run out again.
pub fn dashes_of_loop(number: Size) -> Text {
  repeats = number / loop_colors.size
  if repeats == 0 { "none" } else { "10 4" + " 3 4".repeat(repeats - 1) }
}
