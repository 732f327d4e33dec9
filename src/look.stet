// The styles, and the ways of showing a chance, that the parts of the screen share.
import extra/tui { Style }

// The kinds of clue differ in more than color, for terminals that have none.
pub const worked = Style { color: :yellow, reverse: true }
pub const did_not_work = Style { color: :cyan, underline: true }
pub const correct = Style { color: :green, bold: true }
pub const problem = Style { color: :red, bold: true }
pub const muted = Style { dim: true }

const bar_cells = 10

// How far the clues have taken him from luck toward certainty.
pub type Advantage = slight | some_help | large

pub fn advantage(chance: F64, by_luck: F64) -> Advantage {
  (gain, room) = (chance - by_luck, 1.0 - by_luck)
  if gain > room / 3.0 { :large } else if gain > room / 15.0 { :some_help } else { :slight }
}

pub fn for_chance(chance: F64, by_luck: F64) -> Style {
  match advantage(chance, by_luck) {
    :slight => Style { color: :green }
    :some_help => Style { color: :yellow }
    :large => Style { color: :red }
  }
}

pub fn percent(chance: F64) -> Text {
  if 0.0 < chance < 0.005 { "<1%" } else { "{(chance * 100.0).to_fixed(0)}%" }
}

pub fn bar(chance: F64) -> Text {
  filled = (chance * F64(bar_cells)).round().to_int_clamped(0, bar_cells)
  "█".repeat(filled) + "░".repeat(bar_cells - filled)
}

expect [0.0, 0.001, 0.256, 1.0].map(chance => percent(chance)) == ["0%", "<1%", "26%", "100%"]
expect bar(0.31) == "███░░░░░░░"
