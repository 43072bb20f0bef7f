// A ball's description, at the end of a row.
import unicode
import extra/term_ui as ui
import extra/tui { Run, Style }
import ./delivery { Delivery }
import ./look { run }
import ./words

// It comes after `lead` and a space. If the row is too long, what's cut is before any injury, since
// "retired" without "hurt" is a wicket.
pub fn show(lead: List<Run>, ball: Delivery, style: Style) {
  said = words.description(ball)
  line = if said.start.is_empty() { lead } else { lead + [run(" {said.start}", style)] }
  injury = said.injury else return ui.styled_text(line, wraps: false)
  ending = " {injury}"
  ui.row(() => {
    ui.styled_text(line, wraps: false)
    ui.label(ending, style, width: :fixed(unicode.display_width(ending)))
  })
}
