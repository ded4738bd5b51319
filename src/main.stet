// variants FILE
//
// A full-screen form for the products in a catalog file.
import cli
import io
import screen_io { ScreenIo }
import system
import terminal
import extra/term_ui as ui
import ./app { App }
import ./catalog_file { CatalogFile }
import ./view

// Nothing else writes to a file.
claim never uses files except [files.read, CatalogFile.save]
claim never uses CatalogFile.save except [App.save]
claim never uses App.save except [view.show]

// Edits the products in the catalog FILE, which is created at the first save.
data Options { file: cli.File }

Options is cli.Cli { file as "FILE" }

// How long the program has to finish after a signal such as SIGTERM.
const time_to_stop = 5s

// Takes over the terminal, runs the view until it ends, and then puts the terminal back.
fn run_on_screen(edit app: App) -> ui.Ending {
  (ending, received) = terminal.full_screen(time_to_stop, screen => with ScreenIo = screen.io() {
    ui.run(edit app, (edit draft, edit provider) => with ui.View = edit provider {
      view.show(edit draft)
    })
  })

  // If a signal stopped the program, it exits by that signal once main has returned.
  if received is some(signal) { Signals.exit_with_signal(signal) }
  ending
}

fn main() -> u8 {
  options = cli.read<Options>("variants") catch e { return cli.report(e) }
  var app = App.new(options.file.path()) catch refused {
    return io.report(1, "variants: {system.unquoted_line(refused.reason)}")
  }

  ending = run_on_screen(edit app) catch e {
    return io.report(1, "variants: can't use the terminal: {e}")
  }

  match ending {
    :quit => 0
    :interrupted => 130  // as a shell reports Ctrl-C
  }
}
