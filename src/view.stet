// What the screen shows.
import extra/term_ui as ui
import extra/tui { Style }
import ./app { App, Subject }
import ./drawing { call_legend, legend, legend_for }
import ./keys
import ./mouse
import ./page
import ./screen { Screen }
import ./walkthrough { Circle }
import ./wording

const findings_height = 6

const viewing_hints = "arrows scroll  tab next finding  e export  v back  q quit"

// This runs several times for each key, so it changes the app only inside a handler.
pub fn show(edit screen: Screen) {
  ui.intercept_keys(event => keys.handle(edit screen, event))
  if not screen.save_warning.is_empty() {
    ui.text(screen.save_warning, style: Style { color: :red, bold: true })
  }

  if edit screen.cover is :comparison(comparison) {
    comparison.show()
    if screen.app.sheet.may_have_false_races() { warn_of_false_races() }
    status_line(screen.app, "Other arrivals keep their order where they can.")
    hints(viewing_hints)
  } else if screen.cover is :waits(circle) {
    waits_panel(screen.app, circle)
    status_line(screen.app, "Each process waits for the next, and the last for the first.")
    hints(viewing_hints)
  } else {
    chart_and_findings(edit screen)
  }

  if screen.cover is :help { help_dialog() }
  keys.quit_shortcut(screen.app)
}

fn chart_and_findings(edit screen: Screen) {
  chart_page(edit screen)
  findings_panel(edit screen.app)
  status_line(screen.app, about_cursor(screen.app))
  match screen.app.mode {
    :browsing =>
      hints("space drag  p process  b c kind  tab finding  v swap  e export  ? help  q quit")
    :dragging(_, _) =>
      hints("arrows move  space drop  b blocking or queued  c call or reply  esc cancel")
    :naming(subject) => name_prompt(edit screen.app, subject)
  }
}

fn chart_page(edit screen: Screen) {
  ui.with_size((width, height) => {
    ui.on_event(event => event is :mouse(action) and mouse.handle(edit screen, action, width))
    screen.corner = page.follow_cursor(screen.app, screen.corner, (width, height))
    ui.canvas((edit frame) => page.paint(edit frame, screen.app, screen.corner))
  })
}

// The panel's height is fixed, so that the chart stays still as findings come and go.
fn findings_panel(edit app: App) {
  ui.panel(wording.summary(app.sheet), height: :fixed(findings_height), padding: (1, 0), () => {
    if app.sheet.finding_count() == 0 {
      return ui.text(legend_for(app.chart()), style: Style { dim: true })
    }

    is_warned = app.sheet.may_have_false_races()
    if is_warned { warn_of_false_races() }
    room = findings_height - 2 - Int(is_warned)  // inside the border
    chosen = ui.list(
      "findings",
      app.sheet.finding_count(),
      app.selected,
      takes_focus: false,
      at => {
        finding = app.sheet.finding(at) else panic("it's below the count")
        line = "{finding.mark().glyph} {wording.describe(app.sheet, finding)}"
        style = Style { color: finding.mark().color }
        if at != app.selected { return ui.label(line, style: style) }
        if finding is :circle(_) {
          circle_text(line, style, room)
        } else {
          ui.text(line, style: style)
        }
      },
    )
    if chosen != app.selected and app.mode is :browsing { app.select(chosen) }
  })
}

fn warn_of_false_races() {
  ui.label(wording.false_race_warning, style: Style { bold: true })
}

// If the words don't fit in the findings panel, its last row says where to read them.
fn circle_text(text: Str, style: Style, room: Size) {
  ui.with_size(height: :fit, (width, _) => {
    rows = tui.wrap([tui.Run { text, style }], width)
    if rows.size <= room { return ui.text(text, style: style) }
    for row in rows[..room - 1] { ui.styled_text(row) }
    ui.label("… v shows the rest", style: style)
  })
}

// Each circle is a component of its own, so that the next one starts at its top.
fn waits_panel(app: App, circle: Circle) {
  ui.component(
    "circle {app.selected}",
    () => ui.panel(wording.circle_title(circle), padding: (1, 0), () => {
      ui.scroll_list(
        "waits",
        circle.stuck_at.size,
        at => ui.text(wording.describe_wait(app.sheet, circle.stuck_at[at])),
      )
      keys.scroll_shortcut("waits")
    }),
  )
}

fn status_line(app: App, usual: Str) {
  if app.notice.is_empty() { return ui.label(usual) }
  ui.label(app.notice, style: Style { color: :yellow, bold: true })
}

fn about_cursor(app: App) -> Text {
  if app.chart().processes.is_empty() { return "" }
  if app.cursor.event(app.chart()) is some(event) {
    return wording.describe_event(app.sheet, event)
  }

  match app.mode {
    :browsing if app.is_on_name() => "Move down a line to draw a message from it."
    :browsing => "Press space to start a message here."
    :dragging(_, _) if app.is_on_name() => "Move the column left or right."
    :dragging(_, _) => "Move this end to another process's line."
    :naming(_) => "Enter keeps the name, and Esc cancels."
  }
}

fn help_dialog() {
  ui.dialog("help", "Keys", width: :fixed(78), () => {
    for (names, meaning) in keys.help { ui.label("{names.pad_end(14)}{meaning}") }
    ui.separator()
    ui.label(legend)
    ui.label(call_legend)
    ui.label("↑ must come before the event under the cursor   ↓ must come after it")
  })
}

fn name_prompt(edit app: App, subject: Subject) {
  ui.row(() => {
    title = if subject is :message(_) { "Label: " } else { "Process name: " }
    ui.label(title, style: Style { bold: true })
    if ui.text_input("name", edit app.draft, placeholder: app.default_name(subject)) {
      app.finish_naming()
    }
  })
}

fn hints(text: Str) { ui.label(text, style: Style { dim: true }) }
