// The state of the editor, and what the user can do to it. This module knows nothing about keys.
part proofs/app

import unicode
import ./chart { Chart, Kind, Name, Refusal, differ_only_in_layout, have_same_names, is_closed_up }
import ./drag { Drag, Grip }
import ./outline { message_of }
import ./sheet { Finding, Sheet }
import ./spot { Spot, header_row }

// What a name that's being typed is for.
pub type Subject = new_process | process | message(Size)

pub type Mode = browsing | naming(Subject) | dragging(Drag, before: Version)

pub type Version { chart: Frozen<Chart>, cursor: Spot, selected: Size }

// The whole state is copied at every key, so its large parts are frozen.
pub type App {
  pub readonly sheet: Frozen<Sheet>,
  pub readonly cursor: Spot = Spot {},
  pub readonly mode: Mode = :browsing,
  // The position of the selected finding, or 0 if there are none.
  pub readonly selected: Size = 0,
  // The name that's being typed.
  pub draft: Text = "",
  // What to tell the user, until the next key.
  pub notice: Text = "",
  // New arrows are of the kind that was last chosen, not counting replies.
  next_kind: Kind = :queued,
  past: List<Version> = [],
  undone: List<Version> = [],
}

pub fn App.new(take drawn: Chart) -> App { App { sheet: Frozen.of(Sheet.of(drawn)) } }

pub fn App.chart(self) -> read Chart { @sheet.picture.chart }

// The chart without any drag that's still under way.
pub fn App.settled_chart(self) -> read Chart {
  if @mode is :dragging(_, before) { before.chart.value } else { @chart() }
}

// A change that was undone counts, but a drag that was never dropped doesn't.
pub fn App.is_edited(self) -> Bool { not @past.is_empty() or not @undone.is_empty() }

pub fn App.move_to(edit self, column: Int, row: Int) {
  allowed_row = if @mode is :dragging(drag, _) { drag.allowed_row(row) } else { row }
  spot = Spot.nearest(@chart(), column, allowed_row)
  if spot == @cursor { return }
  @cursor = spot
  @show_drag()
}

pub fn App.move_by(edit self, columns: Int, rows: Int) {
  @move_to(@cursor.column + columns, @cursor.row + rows)
}

pub fn App.finding(self) -> Finding? { @sheet.finding(@selected) }

// Selects a finding, going around at the ends of the list, and puts the cursor on it.
pub fn App.select(edit self, position: Int) {
  if @sheet.finding_count() == 0 { return @tell("There are no races or circles.") }
  @selected = position.floor_mod(@sheet.finding_count())
  finding = @finding() else panic("it's below the count")
  @cursor = Spot.of_event(@chart(), finding.events()[0])
}

fn App.version(self) -> Version {
  Version { chart: Frozen.of(@chart()), cursor: @cursor, selected: @selected }
}

fn App.show(edit self, take drawn: Chart) {
  // Keeping the old sheet to save time never leaves a stale one.
  claim @chart() == drawn

  if drawn != @chart() { @sheet = Frozen.of(Sheet.of(drawn)) }
  if @selected >= @sheet.finding_count() { @selected = 0 }
  @cursor = Spot.nearest(@chart(), @cursor.column, @cursor.row)
}

fn App.remember(edit self, take before: Version) {
  if before.chart.value == @chart() { return }
  @past.push(before)
  @undone.clear()
}

// Makes one change that can be undone.
fn App.change<E>(edit self, make: fn(edit Chart) fails E) {
  before = @version()
  var drawn = copy @chart()
  make(edit drawn)
  @show(drawn)
  @remember(before)
}

pub fn App.undo(edit self) {
  version = @past.pop() else return @tell("There's nothing to undo.")
  @undone.push(@version())
  @restore(version)
}

pub fn App.redo(edit self) {
  version = @undone.pop() else return @tell("There's nothing to redo.")
  @past.push(@version())
  @restore(version)
}

fn App.restore(edit self, version: Version) {
  (@cursor, @selected) = (version.cursor, version.selected)
  @show(version.chart.value)
}

pub fn App.tell(edit self, notice: Str) { @notice = notice }

pub fn App.start_new_process(edit self) { @ask_for(:new_process) }

// Renames the process if the cursor is on its name, and otherwise the message on the cursor's row.
pub fn App.start_renaming(edit self) {
  if @is_on_name() { return @ask_for(:process) }
  message =
    @chart().message_on(@cursor.row) else return @tell("There's nothing on this row to rename.")
  @ask_for(:message(message))
}

fn App.ask_for(edit self, subject: Subject) { (@mode, @draft) = (:naming(subject), "") }

pub fn App.is_on_name(self) -> Bool {
  @cursor.row == header_row and not @chart().processes.is_empty()
}

// Returns the name that's used if the user doesn't type one.
pub fn App.default_name(self, subject: Subject) -> Name {
  match subject {
    :new_process => unused_name("P", @chart().processes.map(process => process.name))
    :process => @chart().processes[@cursor.column].name
    :message(at) => @chart().messages[at].label
  }
}

fn unused_name(prefix: Str, taken: [Name]) -> Name {
  var number = taken.size + 1
  while taken.any(name => name == "{prefix}{number}") { number += 1 }
  "{prefix}{number}"
}

// A name that's refused stays in the prompt, to be corrected.
pub fn App.finish_naming(edit self) {
  :naming(subject) = @mode else return
  trimmed = unicode.trim(@draft)
  typed = if trimmed.is_empty() { @default_name(subject) } else { Name.of(trimmed) }
  name = typed else return @tell("A name can't have control characters.")
  column = if subject is :new_process {
    min(@cursor.column + 1, @chart().processes.size)
  } else {
    @cursor.column
  }

  @change((edit drawn) => match subject {
    :new_process => drawn.add_process(column, name)
    :process => drawn.rename_process(column, name)
    :message(at) => drawn.relabel(at, name)
  }) catch Refusal(refusal) {
    return @tell(refusal.message)
  }

  @mode = :browsing
  @move_to(column, @cursor.row)
}

pub fn App.cancel(edit self) {
  if replace(edit @mode, :browsing) is :dragging(_, before) { @restore(before) }
}

// Picks up the name or the end under the cursor, or else starts an arrow there.
pub fn App.grab(edit self) {
  if @is_on_name() { return @start_drag(:column(@cursor.column), @next_kind) }
  if @cursor.event(@chart()) is some(event) {
    return @start_drag(:end(event), @chart().messages[message_of(event)].kind)
  }

  if @chart().processes.size < 2 {
    return @tell("A message needs two processes. Press p to add one.")
  }

  label = unused_name("m", @chart().messages.map(message => message.label))
  @start_drag(:new_arrow(@cursor, label), @next_kind)
}

fn App.start_drag(edit self, take grip: Grip, kind: Kind) {
  @mode = :dragging(Drag { grip, kind }, @version())
}

// Shows the chart as it would be after a drop, or as it was if a drop would be refused.
fn App.show_drag(edit self) {
  :dragging(drag, before) = @mode else return
  @selected = before.selected
  @show(dropped(drag, before, @cursor) catch Refusal(_) { before.chart.value })
}

fn dropped(drag: Drag, before: Version, at: Spot) -> Chart {
  var drawn = copy before.chart.value
  drag.apply(edit drawn, at)
  drawn
}

// A drag goes on after a drop that's refused.
pub fn App.drop(edit self) {
  :dragging(drag, before) = copy @mode else return
  @show(dropped(drag, before, @cursor) catch Refusal(refusal) { return @tell(refusal.message) })
  @remember(before)
  @mode = :browsing
}

// Ends a drag one way or the other. A mere click has nothing to be told about.
pub fn App.let_go(edit self) {
  :dragging(_, before) = @mode else return
  if @cursor == before.cursor { return @cancel() }
  @drop()
  @cancel()
}

// Removes the process, the message or the blank row that the cursor is on.
pub fn App.remove(edit self) {
  spot = @cursor
  if @is_on_name() {
    return @change((edit drawn) => drawn.remove_process(spot.column))
  }

  if spot.row == header_row { return }
  @change((edit drawn) => {
    if drawn.message_on(spot.row) is some(at) {
      _ = drawn.remove_message(at)
    } else {
      drawn.remove_space(spot.row)
    }
  })
}

pub fn App.add_space(edit self) {
  claim differ_only_in_layout(old @chart(), @chart()) and have_same_names(old @chart(), @chart())

  row = max(@cursor.row, 0)
  @change((edit drawn) => drawn.add_space(row))
}

// Returns false if there was nothing to close up.
pub fn App.close_up(edit self) -> Bool {
  claim differ_only_in_layout(old @chart(), @chart()) and have_same_names(old @chart(), @chart())
  claim @chart().processes == (old @chart()).processes
  claim is_closed_up(@chart())
  claim result == not is_closed_up(old @chart())

  before = @version()
  @change((edit drawn) => drawn.close_up())
  if @chart() == before.chart.value {
    @tell("There's nothing to close up.")
    return false
  }

  @cursor = before.cursor.carried(before.chart.value, @chart())
  saved = before.chart.height() - @chart().height()
  @tell("The chart is {saved.with_noun("row", "rows")} shorter.")
  true
}

pub fn App.shift_column(edit self, by: Int) {
  require @mode is :browsing

  claim differ_only_in_layout(old @chart(), @chart()) and have_same_names(old @chart(), @chart())

  from = @cursor.column
  to = Spot.nearest(@chart(), from + by, @cursor.row).column
  if to == from { return }
  @change((edit drawn) => drawn.move_column(from, to))
  @move_to(to, @cursor.row)
}

// Changes the kind of the arrow that's held, or else of the message on the cursor's row.
pub fn App.switch_kind(edit self, switch: fn(Kind) -> Kind) {
  if edit @mode is :dragging(drag, before) {
    drag.kind = switch(drag.kind_at(before.chart.value, @cursor))
    drag.is_kind_chosen = true
    if drag.kind is not :reply { @next_kind = drag.kind }
    return @show_drag()
  }

  at = @chart().message_on(@cursor.row) else return @tell("There's no message on this row.")
  kind = switch(@chart().messages[at].kind)
  @change((edit drawn) => drawn.set_kind(at, kind))
  if kind is not :reply { @next_kind = kind }
}
