// The main panel, which shows one page about one innings.
import extra/term_ui as ui
import extra/tui { Run, Style }
import ./app { App, Page }
import ./cards
import ./look { run }
import ./words

pub fn show(edit state: App) {
  ui.column(width: :weighted(5), height: :fill, () => {
    ui.styled_text(tab_line(state.page), wraps: false)
    viewed = state.viewed_turn() else return ui.panel("", height: :fill, () => {})
    side = state.replay.board.game.turns[viewed].innings
    ui.panel("{side.team} {words.score(side)}", height: :fill, () => ui.with_size((columns, _) => {
      // The last column is for the scrollbar.
      width = columns - 1
      name = "{state.page.name} {viewed}"
      match state.page {
        :scorecard => scrolling(name, cards.scorecard(side, width))
        :partnerships => scrolling(name, cards.partnerships(side, width))
      }
    }))
  })

  for at, page in Page.all {
    if ui.is_pressed(:char(Char(u8('1' + at)))) { state.page = page }
  }

  if ui.is_pressed(:char('v')) { state.view_other_innings() }
}

fn tab_line(selected: Page) -> List<Run> {
  Page.all.map(page => {
    style = if page == selected { Style { reverse: true } } else { look.muted }
    run(" {Int(page) + 1} {page.title} ", style)
  })
}

fn scrolling(name: Str, rows: [List<Run>]) {
  ui.scroll_list(name, rows.size, at => ui.styled_text(rows[at], wraps: false))
}
