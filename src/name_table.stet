// A table in which staff choose by name, so the names are never squeezed or cut short. Where the
// other columns would leave them too little room, each row is stacked on several lines.
import extra/term_ui as ui
import extra/tui { Run }
import ./widgets { muted }

const least_name_width = 12
const least_table_height = 4  // A heading, and enough of a row to scroll through it.
const scrollbar_width = 1
const heading_height = 1
const indent = "  "

// The space that a table has for its rows. On a tiny screen it may be below 0.
data Room { width: Int, height: Int }

// The names are in the one column that fills, and the others fit or are fixed. Returns the row
// that's selected.
pub fn show(
  id: Str,
  columns: [ui.TableColumn],
  count: Size,
  selected: Size,
  cell: fn(Size, Size) -> Run,
) -> Size {
  claim result < count or result == 0

  var chosen = within_list(selected, count)
  ui.with_size((full_width, full_height) => {
    room = Room { width: full_width - scrollbar_width, height: full_height - heading_height }

    // A list may be very long, so only the rows that could be on the screen are measured.
    first = max(chosen - full_height, 0)
    near: List<Size> = List.filled_by(min(chosen + full_height, count) - first, row => first + row)
    chosen = match side_by_side(columns, near, room, cell) {
      some(sized) => ui.table_list(id, sized, count, chosen, (row, at) => {
        run = cell(row, at)
        ui.text(run.text, style: run.style, align: columns[at].align)
      })
      none => show_stacked(id, columns, count, chosen, room, cell)
    }
  })

  chosen
}

// Like `show`, with an explanation of the selected row below, which can't crowd the table out.
pub fn show_explained(
  id: Str,
  columns: [ui.TableColumn],
  count: Size,
  selected: Size,
  cell: fn(Size, Size) -> Run,
  explanation: fn(Size) -> Text,
) -> Size {
  claim result < count or result == 0

  var chosen = within_list(selected, count)
  ui.with_size((_, height) => {
    chosen = show(id, columns, count, selected, cell)
    if count == 0 { return }
    room = max(height - least_table_height, 0)
    ui.column(height: :at_most(room), () => ui.text(explanation(chosen), style: muted))
  })

  chosen
}

// An edit may have shortened the list, and `ui.with_size` draws nothing until it knows its size.
fn within_list(selected: Size, count: Size) -> Size { min(selected, max(count - 1, 0)) }

fn name_column(columns: [ui.TableColumn]) -> Size {
  columns.find_where(column => column.width is :fill) else panic("one column fills")
}

// Returns the columns with their widths fixed for these rows, if that leaves the names enough room.
fn side_by_side(
  columns: [ui.TableColumn],
  rows: [Size],
  room: Room,
  cell: fn(Size, Size) -> Run,
) -> List<ui.TableColumn>? {
  var sized = copy columns, spare = room.width
  for at, edit column in sized {
    if column.width is :fit {
      widest = rows.map(row => tui.display_width(cell(row, at).text)).max() else 0
      column.width = :fixed(max(widest, tui.display_width(column.title)))
    }

    if column.width is :fixed(width) { spare -= width + 1 }  // A space follows it.
  }

  if spare < least_name_width { return none }
  has_room = rows.all(row => fits(cell(row, name_column(columns)), spare, room.height))
  if has_room { sized } else { none }
}

// Returns whether the name can wrap in this space with no word split.
fn fits(name: Run, width: Size, height: Int) -> Bool {
  if tui.display_width(name.text) <= width { return true }

  // A line never begins with the slash between two values, so that counts as part of a word.
  name.text.replace(" /", "//").words().all(word => tui.display_width(word) <= width)
    and tui.wrap([name], width).size <= height
}

fn show_stacked(
  id: Str,
  columns: [ui.TableColumn],
  count: Size,
  selected: Size,
  room: Room,
  cell: fn(Size, Size) -> Run,
) -> Size {
  has_focus = ui.has_focus(id)
  ui.table_list(id, [columns[name_column(columns)]], count, selected, (row, _) => {
    lines = stacked(columns, List.filled_by(columns.size, at => cell(row, at)), room.width)
    ui.column(() => if row == selected and has_focus and lines.size > room.height {
      scroll_through(lines, room.height)
    } else {
      show_lines(lines)
    })
  })
}

// The cells before the name come first. Under them goes the name, and then the other cells, each
// with its column's title.
fn stacked(columns: [ui.TableColumn], cells: [Run], width: Int) -> List<List<Run>> {
  name_at = name_column(columns)
  var before = List<Run>(), after = List<Run>()
  for at, cell in cells {
    if at < name_at { before.push(Run { ..cell, text: "{cell.text} " }) }
    if at > name_at and not cell.text.is_empty() {
      after.push(Run { ..cell, text: "{columns[at].title} {cell.text}  ".trim_start() })
    }
  }

  var lines = List<List<Run>>()
  for part in [before, [cells[name_at]], after] {
    if not part.is_empty() { lines.append(tui.wrap(part, max(width - indent.size, 1))) }
  }

  for at, edit line in lines {
    tui.trim_row_end(edit line)
    if at > 0 { line.insert(0, Run { text: indent }) }
  }

  lines
}

fn show_lines(lines: [List<Run>]) {
  for line in lines { ui.styled_text(line, wraps: false) }
}

// A list shows only the top of a row that's taller than it is. So the keys and the wheel move
// through such a row, and go on to the list at either end of it.
fn scroll_through(lines: [List<Run>], height: Int) {
  shown = max(height - 1, 1)  // The last line says that there's more.
  last_top = lines.size - shown
  ui.with_state("row", "top line", 0, read_number, write_number, (edit top) => {
    top = min(top, last_top)  // The screen may have grown.
    ui.intercept_keys(event => scroll(edit top, event, shown, last_top))
    ui.on_event(event => scroll(edit top, event, shown, last_top))
    show_lines(lines[top..top + shown])
    ui.label(if top < last_top { "{indent}↓ more" } else { "" }, style: muted)
  })
}

fn read_number(kept: [u8]) -> Int? { kept.to_int() }

fn write_number(number: Int, edit kept: List<u8>) { kept.extend("{number}") }

// Returns whether the event moved `top`.
fn scroll(edit top: Int, event: tui.Event, page: Int, last_top: Int) -> Bool {
  step = match event {
    :key(:down, :plain) | :mouse(tui.MouseEvent { act: :scroll_down, .. }) => 1
    :key(:up, :plain) | :mouse(tui.MouseEvent { act: :scroll_up, .. }) => -1
    :key(:page_down, :plain) => page
    :key(:page_up, :plain) => -page
    else => return false
  }

  before = top
  top = (before + step).clamp(0, last_top)
  top != before
}
