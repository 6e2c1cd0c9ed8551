// The table that shows how far each environment has come.
import unicode
import ./blocking
import ./folder { Change, Folder }
import ./history { History, Step }
import ./names { Span }
import ./pairing
import ./plan

// `is_in_use` says that a command is working on the environment right now.
pub data Column { environment: Text, past: History, is_in_use: Bool }

// Where one script stands in one environment.
table Cell      | text: Str {
  applied       | "applied"
  covered       | "covered"  // Other scripts have made all of its changes.
  pending       | "pending"
  late          | "late"
  changed       | "changed"   // A repeat script that's due again.
  partial       | "partial"   // Its remaining originals will run in its place.
  stranded      | "stranded"  // They would, but some aren't in the folder.
  unneeded      | "-"
  edited        | "edited"
  missing       | "missing"
  removed       | "removed"  // It's missing, and someone has accepted that.
  renumbered    | "renumbered"
  half_finished | "half-finished"
  running       | "running"
}

// A row is about a script that runs once, or about the repeat script with that name.
type Row = once(Span) | repeat(Text)

pub fn render(scripts: Folder, columns: [Column]) -> Text {
  cells = columns.map(column => cells_of(scripts, column))
  var lines: List<List<Text>> = [["script"] + columns.map(column => column.environment)]
  for (row, file) in rows_of(scripts, columns) {
    lines.push([file] + cells.map(by_row => copy (by_row.get(row) else :unneeded).text))
  }

  lines.push([])
  lines.push(["changes made"] + columns.map(column => progress(scripts, column.past)))
  lines.push(["state"] + cells.map(by_row => copy summary(by_row.values())))
  if columns.any(column => column.past.leader is not none) {
    lines.push(["follows"] + columns.map(column => "{column.past.leader else "-"}"))
  }

  unicode.format_table(lines, [])
}

// Besides the folder's scripts, there's a row for each that only a journal knows of.
fn rows_of(scripts: Folder, columns: [Column]) -> List<(Row, Text)> {
  var files = Map<Row, Text>()
  for span, change in scripts.changes { files[:once(span)] = change.source.file }
  for source in scripts.repeats { files[:repeat(source.file)] = source.file }
  for column in columns {
    for applied in column.past.applied {
      _ = files.get_or_insert(:once(applied.change.span()), applied.change.source.file)
    }

    if column.past.unfinished is some(step) {
      _ = files.get_or_insert(row_of(step), step.source().file)
    }
  }

  // A consolidated script comes after its originals, which it sums up.
  files.map((row, file) => (row, file)).sorted_by(((row, _)) => match row {
    :once(span) => (false, span.last, -span.first)
    :repeat(_) => (true, 0, 0)
  })
}

fn row_of(step: Step) -> Row {
  match step {
    :apply(change) => :once(change.span())
    :undo(span, _) => :once(span)
    :repeat(source) => :repeat(source.file)
  }
}

// Each part of this overrides the ones before it.
fn cells_of(scripts: Folder, column: Column) -> Map<Row, Cell> {
  past = column.past
  var cells = Map<Row, Cell>()
  for span, change in scripts.changes { cells[:once(span)] = coverage(change, past) }

  pending = plan.pending_changes(scripts, past, Int.max_value())
  highest = past.highest_number()
  for change in pending {
    cells[:once(change.span())] = if plan.is_late(change, highest) { :late } else { :pending }
  }

  for applied in past.applied {
    cells[:once(applied.change.span())] = match blocking.drift(scripts, applied) {
      some(:edited(_)) => :edited
      some(_) => :missing
      none if blocking.is_removed(scripts, applied) => :removed
      none => :applied
    }
  }

  // Even an applied script is stranded if an edit has added an original that can't run. But that
  // edit has to be resolved first.
  for number in plan.lacking(scripts, past, pending) {
    row: Row = :once(scripts.outermost[number])
    if cells[row] is not :edited { cells[row] = :stranded }
  }

  for (_, now) in pairing.renumbered(scripts, past) { cells[:once(now.span())] = :renumbered }

  for source in scripts.repeats {
    due: Cell = if past.repeated.has(source.file) { :changed } else { :pending }
    cells[:repeat(source.file)] = if plan.is_due(source, past) { due } else { :applied }
  }

  if past.unfinished is some(step) {
    cells[row_of(step)] = if column.is_in_use { :running } else { :half_finished }
  }

  cells
}

fn coverage(change: Change, past: History) -> Cell {
  made = change.numbers.count(number => past.numbers.has(number))
  if made == 0 { :unneeded } else if made == change.numbers.size { :covered } else { :partial }
}

// Counts changes and not scripts, so that it's the same with or without consolidation.
fn progress(scripts: Folder, past: History) -> Text {
  made = scripts.outermost.count((number, _) => past.numbers.has(number))
  "{made} of {scripts.outermost.size}"
}

fn summary(cells: [Cell]) -> Str {
  if cells.has(:running) { return "running" }
  if cells.any(cell => cell is :edited | :missing | :renumbered | :half_finished | :stranded) {
    return "blocked"
  }

  if cells.any(cell => cell is :pending | :late | :changed) { "behind" } else { "up to date" }
}
