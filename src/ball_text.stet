// A ball's description, at the end of a row.
import unicode
import extra/term_ui as ui
import extra/tui { Run, Style }
import ./delivery { Delivery }
import ./look { run }
import ./words

// It comes after `lead` and a space. If the row is too long, what's cut is before any injury, since
// "retired" without "hurt" is a wicket.
pub fn show(lead: List<Run>, ball: Delivery, style: Style) {
  text = " {words.description(ball)}"
  injury = words.injury(ball) else return ui.styled_text(lead + [run(text, style)], wraps: false)
  ending = " {injury}"
  ui.row(() => {
    ui.styled_text(lead + [run(text.trim_suffix(ending), style)], wraps: false)
    ui.label(ending, style, width: :fixed(unicode.display_width(ending)))
  })
}
