// What the screen shows.
import extra/term_ui as ui
import extra/tui { Style }
import ./app { App, Subject }
import ./drawing { Corner, legend }
import ./keys
import ./page

const findings_height = 6

// `corner` is how far the page is scrolled.
pub data Screen { app: App, corner: Corner = Corner {} }

// This runs several times for each key, so it changes the app only inside a handler.
pub fn show(edit screen: Screen) {
  ui.intercept_keys(event => {
    key = keys.key_of(event) else return false
    screen.app.notice.clear()
    keys.press(edit screen.app, key)
  })

  chart_page(edit screen)
  findings_panel(edit screen.app)
  status_line(screen.app)
  match screen.app.mode {
    :browsing => {
      hints("space drag  p process  b kind  r rename  x remove  tab finding  u undo  q quit")
      if ui.is_pressed(:char('q')) { ui.quit() }
    }
    :dragging(_, _) => hints("arrows move  space drop  b blocking or queued  esc cancel")
    :naming(subject) => name_prompt(edit screen.app, subject)
  }
}

fn chart_page(edit screen: Screen) {
  ui.with_size((columns, rows) => {
    screen.corner = page.follow_cursor(screen.app, screen.corner, (columns, rows))
    ui.canvas((edit frame) => page.paint(edit frame, screen.app, screen.corner))
  })
}

// The panel's height is fixed, so that the chart stays still as findings come and go.
fn findings_panel(edit app: App) {
  ui.panel(app.sheet.summary(), height: :fixed(findings_height), padding: (1, 0), () => {
    if app.sheet.finding_count() == 0 { return ui.text(legend, style: Style { dim: true }) }
    chosen = ui.list(
      "findings",
      app.sheet.finding_count(),
      app.selected,
      takes_focus: false,
      at => {
        finding = app.sheet.finding(at) else panic("it's below the count")
        line = "{finding.mark().glyph} {app.sheet.describe(finding)}"
        style = Style { color: finding.mark().color }
        if at == app.selected { ui.text(line, style: style) } else { ui.label(line, style: style) }
      },
    )
    if chosen != app.selected and app.mode is :browsing { app.select(chosen) }
  })
}

fn status_line(app: App) {
  if not app.notice.is_empty() {
    return ui.label(app.notice, style: Style { color: :yellow, bold: true })
  }

  ui.label(
    if app.cursor.event(app.chart()) is some(event) {
      app.sheet.describe_event(event)
    } else {
      advice(app)
    }
  )
}

fn advice(app: App) -> Str {
  if app.chart().processes.is_empty() or app.mode is :naming(_) { return "" }
  if app.mode is :dragging(_, _) {
    return if app.is_on_name() {
      "Move the column left or right."
    } else {
      "Move this end to another process's line."
    }
  }

  if app.is_on_name() {
    "Move down a line to draw a message from it."
  } else {
    "Press space to start a message here."
  }
}

fn name_prompt(edit app: App, subject: Subject) {
  ui.row(() => {
    ui.label(if subject is :message(_) { "Label: " } else { "Process name: " }, style: Style {
      bold: true,
    })

    if ui.text_input("name", edit app.draft, placeholder: app.default_name(subject)) {
      app.finish_naming()
    }
  })
}

fn hints(text: Str) { ui.label(text, style: Style { dim: true }) }
