// one-household [--postbag] [--days N] [COUNTRY]
//
// A search for one household in an invented country, played on the terminal.
import cli
import io
import screen_io { ScreenIo }
import terminal
import extra/term_ui as ui
import ./app { App }
import ./deadline { ChosenDays }
import ./view

// Find the one household in millions that a lost census form belongs to.
data Options {
  country: u32?,  // the number of the country to play, or a random one if left out
  // deliver three forms by one deadline, and switch between them with Tab
  postbag: Bool,
  days: ChosenDays?,  // allow N days, or more if the country needs them
}

Options is cli.Cli { country as "COUNTRY", days as "--days N" }

// A random country has a number that's short enough to pass on to a friend.
const random_countries = 1_000_000

// How long the program has to finish after a signal such as SIGTERM.
const time_to_stop = 5s

// Takes over the terminal, runs the view until it ends, and then puts the terminal back.
fn run_on_screen(edit app: App) -> ui.Ending {
  (ending, received) = terminal.full_screen(time_to_stop, screen => with ScreenIo = screen.io() {
    ui.run(
      edit app,
      ui.Options { uses_mouse: false, uses_alt: false },
      (edit draft, edit provider) => with ui.View = edit provider { view.show(edit draft) },
    )
  })

  // If a signal stopped the program, it exits by that signal once main has returned.
  if received is some(signal) { Signals.exit_with_signal(signal) }
  ending
}

fn main() -> u8 {
  options = cli.read<Options>("one-household", reject_repeats: true) catch e {
    return cli.report(e)
  }

  number = options.country else u32(Random.below(random_countries))
  var app = App(number, if options.postbag { :postbag } else { :plain }, options.days)
  ending = run_on_screen(edit app) catch e {
    return io.report(1, "one-household: can't use the terminal: {e}")
  }

  match ending {
    :quit => 0
    :interrupted => 130  // as a shell reports Ctrl-C
  }
}
