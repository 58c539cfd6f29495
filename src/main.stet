// told [FILE]
//
// Shows a tagged interview beside a timeline of the life that it describes.
import cli
import io
import screen_io { ScreenIo }
import system
import terminal
import extra/term_ui as ui
import ./app { App }
import ./interview
import ./story { Story }
import ./view { Viewer }

// Shows the tagged interview in FILE beside a timeline. With no FILE, it shows a sample.
data Options { file: cli.File? }

Options is cli.Cli { file as "FILE" }

const sample: Str = embed "sample.txt"

// How long the program has to finish after a signal such as SIGTERM.
const time_to_stop = 5s

// Takes over the terminal, runs the view until it ends, and then puts the terminal back.
fn run_on_screen(edit viewer: Viewer) -> ui.Ending {
  (ending, received) = terminal.full_screen(time_to_stop, screen => with ScreenIo = screen.io() {
    ui.run(
      edit viewer,
      ui.Options { uses_alt: false },
      (edit draft, edit provider) => with ui.View = edit provider { view.show(edit draft) },
    )
  })

  // If a signal stopped the program, it exits by that signal once main has returned.
  if received is some(signal) { Signals.exit_with_signal(signal) }
  ending
}

fn read_source(file: cli.File?) -> Text {
  if file is some(named) { io.read_text(named.path()) } else { sample }
}

fn main() -> u8 {
  options = cli.read<Options>("told") catch e { return cli.report(e) }
  text = read_source(options.file) catch e { return io.report(1, "told: {e}") }
  parsed = interview.parse(text) catch e {
    for mistake in e.mistakes {
      Log.line("told: line {mistake.line_number}: {system.unquoted_line(mistake.message)}")
    }

    return 1
  }

  app = App.open(Story(parsed)) else return io.report(1, "told: the interview has no passages")
  var viewer = Viewer(app)
  ending = run_on_screen(edit viewer) catch e {
    return io.report(1, "told: can't use the terminal: {e}")
  }

  match ending {
    :quit => 0
    :interrupted => 130  // as a shell reports Ctrl-C
  }
}
