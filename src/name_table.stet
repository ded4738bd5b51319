// A table in which staff choose by name, so the names are never squeezed or cut short. Where the
// other columns would leave them too little room, each row is stacked on several lines.
import extra/term_ui as ui
import extra/tui { Run }
import ./widgets { muted }

const least_name_width = 12
const least_table_height = 4  // A heading, and enough of a row to scroll through it.
const scrollbar_width = 1
const heading_height = 1
const indent = "  "

// The space that a table has for its rows. On a tiny screen it may be below 0.
data Room { width: Int, height: Int }

// A column beside the names. Unless it has a width, it's as wide as its widest cell.
pub data Column<Row> {
  title: Text,
  cell: fn(Row) -> Run,
  width: Size? = none,
  align: ui.Align = :left,
}

// The names get the room that the other columns leave.
pub data Names<Row> { title: Text, cell: fn(Row) -> Run }

pub data Columns<Row> {
  before: List<Column<Row>> = [],
  names: Names<Row>,
  after: List<Column<Row>>,
}

// Returns the row that's selected.
pub fn show<Row>(
  id: Str,
  columns: Columns<Row>,
  count: Size,
  selected: Size,
  row_at: fn(Size) -> Row,
) -> Size {
  claim result < count or result == 0

  var chosen = within_list(selected, count)
  ui.with_size((full_width, full_height) => {
    room = Room { width: full_width - scrollbar_width, height: full_height - heading_height }

    // A list may be very long, so only the rows that could be on the screen are measured.
    first = max(chosen - full_height, 0)
    near = List.filled_by(min(chosen + full_height, count) - first, row => row_at(first + row))
    chosen = match side_by_side(columns, near, room) {
      some(sized) => ui.table_list(id, sized, count, chosen, (row, at) => {
        run = columns.cell(row_at(row), at)
        ui.text(run.text, style: run.style, align: sized[at].align)
      })
      none => show_stacked(id, columns, count, chosen, room, row_at)
    }
  })

  chosen
}

// Like `show`, with an explanation of the selected row below, which can't crowd the table out.
pub fn show_explained<Row>(
  id: Str,
  columns: Columns<Row>,
  count: Size,
  selected: Size,
  row_at: fn(Size) -> Row,
  explanation: fn(Row) -> Text,
) -> Size {
  claim result < count or result == 0

  var chosen = within_list(selected, count)
  ui.with_size((_, height) => {
    chosen = show(id, columns, count, selected, row_at)
    if count == 0 { return }
    room = max(height - least_table_height, 0)
    ui.column(height: :at_most(room), () => ui.text(explanation(row_at(chosen)), style: muted))
  })

  chosen
}

// An edit may have shortened the list, and `ui.with_size` draws nothing until it knows its size.
fn within_list(selected: Size, count: Size) -> Size { min(selected, max(count - 1, 0)) }

// The columns are counted from the left, as `side_by_side` lists them.
fn Columns.cell(self, row: Row, at: Size) -> Run {
  if at < @before.size { return @before[at].cell(row) }
  if at == @before.size { @names.cell(row) } else { @after[at - @before.size - 1].cell(row) }
}

// Returns the columns with their widths fixed for these rows, if that leaves the names enough room.
fn side_by_side<Row>(columns: Columns<Row>, rows: [Row], room: Room) -> List<ui.TableColumn>? {
  var spare = room.width, sized = List<ui.TableColumn>()
  for column in columns.before { sized.push(column.sized_for(rows, edit spare)) }
  sized.push(ui.TableColumn { title: columns.names.title, width: :fill })
  for column in columns.after { sized.push(column.sized_for(rows, edit spare)) }

  if spare < least_name_width { return none }
  has_room = rows.all(row => fits(columns.names.cell(row), spare, room.height))
  if has_room { sized } else { none }
}

// Takes the column's width out of `spare`, along with the space that follows it.
fn Column.sized_for(self, rows: [Row], edit spare: Int) -> ui.TableColumn {
  width = @width else @widest(rows)
  spare -= width + 1
  ui.TableColumn { title: @title, width: :fixed(width), align: @align }
}

fn Column.widest(self, rows: [Row]) -> Size {
  widest_cell = rows.map(row => tui.display_width(@cell(row).text)).max() else 0
  max(widest_cell, tui.display_width(@title))
}

// Returns whether the name can wrap in this space with no word split.
fn fits(name: Run, width: Size, height: Int) -> Bool {
  if tui.display_width(name.text) <= width { return true }

  // A line never begins with the slash between two values, so that counts as part of a word.
  name.text.replace(" /", "//").words().all(word => tui.display_width(word) <= width)
    and tui.wrap([name], width).size <= height
}

fn show_stacked<Row>(
  id: Str,
  columns: Columns<Row>,
  count: Size,
  selected: Size,
  room: Room,
  row_at: fn(Size) -> Row,
) -> Size {
  has_focus = ui.has_focus(id)
  ui.table_list(id, [ui.TableColumn { title: columns.names.title }], count, selected, (row, _) => {
    lines = stacked(columns, row_at(row), room.width)
    ui.column(() => if row == selected and has_focus and lines.size > room.height {
      scroll_through(lines, room.height)
    } else {
      show_lines(lines)
    })
  })
}

// The cells before the name come first. Under them goes the name, and then the other cells, each
// with its column's title.
fn stacked<Row>(columns: Columns<Row>, row: Row, width: Int) -> List<List<Run>> {
  before = columns.before.map(column => {
    cell = column.cell(row)
    Run { ..cell, text: "{cell.text} " }
  })

  after = columns.after.filter_map(column => {
    cell = column.cell(row)
    if cell.text.is_empty() { return none }
    Run { ..cell, text: "{column.title} {cell.text}  ".trim_start() }
  })

  var lines = List<List<Run>>()
  for part in [before, [columns.names.cell(row)], after] {
    if not part.is_empty() { lines.append(tui.wrap(part, max(width - indent.size, 1))) }
  }

  for at, edit line in lines {
    tui.trim_row_end(edit line)
    if at > 0 { line.insert(0, Run { text: indent }) }
  }

  lines
}

fn show_lines(lines: [List<Run>]) {
  for line in lines { ui.styled_text(line, wraps: false) }
}

// A list shows only the top of a row that's taller than it is. So the keys and the wheel move
// through such a row, and go on to the list at either end of it.
fn scroll_through(lines: [List<Run>], height: Int) {
  shown = max(height - 1, 1)  // The last line says that there's more.
  last_top = lines.size - shown
  ui.with_state("row", "top line", 0, read_number, write_number, (edit top) => {
    top = min(top, last_top)  // The screen may have grown.
    ui.intercept_keys(event => scroll(edit top, event, shown, last_top))
    ui.on_event(event => scroll(edit top, event, shown, last_top))
    show_lines(lines[top..top + shown])
    ui.label(if top < last_top { "{indent}↓ more" } else { "" }, style: muted)
  })
}

fn read_number(kept: [u8]) -> Int? { kept.to_int() }

fn write_number(number: Int, edit kept: List<u8>) { kept.extend("{number}") }

// Returns whether the event moved `top`.
fn scroll(edit top: Int, event: tui.Event, page: Int, last_top: Int) -> Bool {
  step = match event {
    :key(:down, :plain) | :mouse(tui.MouseEvent { act: :scroll_down, .. }) => 1
    :key(:up, :plain) | :mouse(tui.MouseEvent { act: :scroll_up, .. }) => -1
    :key(:page_down, :plain) => page
    :key(:page_up, :plain) => -page
    else => return false
  }

  before = top
  top = (before + step).clamp(0, last_top)
  top != before
}
