// The main panel, which shows one page about one innings.
import extra/term_ui as ui
import extra/tui { Run, Style }
import ./app { App, Page }
import ./ball_log
import ./cards
import ./look { run }
import ./words

pub fn show(edit state: App) {
  ui.column(width: :weighted(5), height: :fill, () => {
    ui.styled_text(tab_line(state.page), wraps: false)
    viewed = state.viewed_turn() else return ui.panel("", height: :fill, () => {})
    ui.panel(title(state, viewed), height: :fill, () => ui.with_size((columns, _) => {
      innings = state.replay.board.game.turns[viewed].innings

      // The last column is for the scrollbar.
      width = columns - 1
      name = "{state.page.name} {viewed}"
      match state.page {
        :scorecard => scrolling(name, cards.scorecard(innings, width))
        :partnerships => scrolling(name, cards.partnerships(innings, width))
        :balls => ball_log.show(edit state)
      }
    }))
  })

  for at, page in Page.all {
    if ui.is_pressed(:char(Char(u8('1' + at)))) { state.page = page }
  }

  if ui.is_pressed(:char('v')) { state.view_other_innings() }
}

fn title(state: App, viewed: Size) -> Text {
  innings = state.replay.board.game.turns[viewed].innings
  "{innings.team} {words.score(innings)}"
}

fn tab_line(selected: Page) -> List<Run> {
  Page.all.map(page => {
    style = if page == selected { Style { reverse: true } } else { look.muted }
    run(" {Int(page) + 1} {page.title} ", style)
  })
}

fn scrolling(name: Str, rows: [List<Run>]) {
  ui.scroll_list(name, rows.size, at => ui.styled_text(rows[at], wraps: false))
}
