// The colors and the emphasis that the whole screen shares.
import extra/tui { Run, Style }
import ./delivery { Delivery }

pub const plain = Style {}
pub const strong = Style { bold: true }
pub const muted = Style { dim: true }
pub const accent = Style { color: :cyan, bold: true }
pub const notable = Style { color: :yellow, bold: true }
pub const alarm = Style { color: :red, bold: true }

pub fn of_ball(ball: Delivery) -> Style {
  if ball.is_wicket() { return alarm }
  if ball.is_boundary() { return Style { color: :green, bold: true } }
  if ball.is_valid() { plain } else { Style { color: :yellow } }
}

pub fn run(text: Str, style: Style = plain) -> Run { Run { text, style } }
