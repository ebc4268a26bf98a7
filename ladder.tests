// A word list in which the distances are known without working them out: the word on rung a is
// |a - b| from the one on rung b.

pub const top_rung = 32

pub fn rung(height: Int) -> Text { "a".repeat(height + 1) }

// Each step turns one sound from P to B, or from B to V. Those are close, and P and V aren't.
pub fn list() -> Text {
  var text = ""
  for height in 0..=top_rung {
    said = " V".repeat(height / 2) + " B".repeat(height % 2)
    text.add("{rung(height)}{said}{" P".repeat((top_rung - height) / 2)}\n")
  }

  text
}
