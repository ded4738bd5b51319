// Types into the built program, PROGRAM, on a terminal of its own. It takes a product of 100,000
// variants, with surcharges, through a save, a delivery, a restart, a merge and another save,
// and then deletes an option.
import exec
import io
import net
import settings
import tasks
import extra/tui

const down = "\x1b[B"
const right = "\x1b[C"

// Plays the program's output on `screen`, which is a terminal emulator, until that shows `text`.
fn wait_for(terminal: net.Conn, edit screen: tui.Pane, text: Str) {
  while not screen.frame(0).text().contains(text) {
    output = tasks.limit_waits(60s, () => terminal.next()) catch _ { none }
    _ = screen.push(output else panic("it didn't show {text}, but {screen.frame(0).text()}"))
  }
}

// Each step has keys to type, and text that the screen should then show.
fn run_session(steps: List<(Text, Text)>) {
  program = settings.program("PROGRAM") else panic("PROGRAM isn't set")
  options = exec.Start {
    input: :terminal,
    output: :terminal,
    rows: 24,
    columns: 80,
    input_permit: exec.any_input(),
  }

  :started(child) = exec.start("{program} catalog.json", options) else panic("it didn't start")
  terminal = Exec.stream(child, :input) else panic("it has no terminal")
  var screen = tui.Pane.new(80, 24, 0)
  wait_for(terminal, edit screen, "Products in")
  for (keys, expected) in steps {
    terminal.add(keys.bytes)
    wait_for(terminal, edit screen, expected)
  }

  terminal.add("qq".bytes)

  // Read to the end, since it can't end while the terminal's buffer is full.
  while tasks.limit_waits(60s, () => terminal.next()) is not none {}
  if not exec.wait_for_end(child) is :exited(0) { panic("it didn't end cleanly") }
}

fn main() {
  options = ["A", "B", "C", "D", "E"].map(name => "o{name}\r0,1,2,3,4,5,6,7,8,9\r").join("")
  run_session([
    ("nBolt\r\r{options}", "100,000 variants"),
    ("3a\r2.50\r+\r-.25\r", "surcharge on 100,000 variants"),
    ("+{right}\r1\r+{down}{right}\r.5\r4", "3.75"),
    ("s", "0 continuing, 100000 appearing, 0 retiring"),
    ("s\r", "Saved to"),
    ("4c12\rs", "0 → 12"),
    ("s\r", "Saved to"),
    ("4c+24\rs", "12 → 36"),
    ("s\r", "Saved to"),
  ])

  run_session([
    ("\r{down}{down}m\rs", "90000 continuing, 0 appearing, 10000 retiring"),
    ("s", "Not saved: 1 still to settle."),
    ("a", "36 to BOL-10001"),
    ("4", "36 being moved in, so 36 will be saved."),
    ("ss\r", "Saved to"),
    ("1{down}d\rs", "10000 continuing, 0 appearing, 80000 retiring"),
    ("u", "90000 continuing"),
  ])

  written = io.read_text("catalog.json")
  if not written.contains(`"to": "BOL-10001"`) { panic("the move wasn't saved") }
  if written.count(`"price": 2.75`) != 9000 or written.count(`"price": 2.25`) != 81000 {
    panic("the totals weren't saved")
  }
}
