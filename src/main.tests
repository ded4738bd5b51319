// These tests run the real main on a fake terminal. Time is simulated, so waiting takes no time.
import sockets { FakeSignals }
import system { FakeDisk, FakeEnv, FakeLog, FakeStdin, FakeStdout }
import unix { FakeTerminal }
import ./driver { down, saved_products, write_catalog }
import ./samples { summary, tee }

with Env = FakeEnv { vars: Map(), arguments: ["catalog.json"] },
  Fs, Disk, FileInfo, FileControl = FakeDisk.new(),
  Log = FakeLog.new(),
  Signals = FakeSignals.new(),
  Stdin = FakeStdin { input: [], stays_open: true },
  Stdout, Console = FakeStdout.new(),
  Terminal = FakeTerminal.new()

test "q quits, and the terminal is put back" {
  // If the q were lost, the program would rightly keep running.
  run_as_written()
  Stdin.after(2s, "q")
  expect main() == 0 and Terminal.mode is :normal
  expect Stdout.out.contains("Products in")
}

test "Ctrl-C isn't a success" {
  run_as_written()
  Stdin.after(1s, "\x03")
  expect main() == 130
}

test "the terminal is put back after SIGTERM" {
  run_as_written()  // If the signal were lost, the program would rightly keep running.
  Signals.after(1s, :term)
  _ = main()
  expect Terminal.mode is :normal and Signals.exit_signal == :term
}

test "it says so if there's no terminal" {
  Terminal.attached = false
  expect main() == 1 and Log.lines.any(line => line.contains("can't use the terminal"))
}

test "a file that isn't a catalog is left alone" {
  run_as_written()
  Fs.files["catalog.json"] = copy "shopping list".bytes
  expect main() == 1 and Log.lines.any(line => line.contains("Can't read the catalog"))
  expect Fs.files["catalog.json"] == "shopping list"
}

test "Alt and a letter edit the text in a dialog, and aren't taken for Esc and a command" {
  run_as_written()
  write_catalog([tee()])
  Stdin.after(1s, "\r{down}{down}r size")
  Stdin.after(2s, "\x1bb\x1bd")  // Back a word, and delete it.
  Stdin.after(3s, "x\r")
  Stdin.after(4s, "ss\r")
  Stdin.after(5s, "\x03\x03")
  _ = main()
  expect summary(saved_products()[0])[0] == "TEE-001 S x / Red 20.00"
}
