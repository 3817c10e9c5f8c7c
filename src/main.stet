// The command line and the files. The other modules use no ports.
import cli
import io
import system
import time
import zone
import ./calendar
import ./days { Day, OffCalendar }
import ./forecast { Forecast }
import ./plan { Mistake }
import ./report

// Dates a webcomic's updates, and shows when its buffer of finished pages runs out.
// FOLDER holds the comic's plan.txt, and is the current folder if it's left out.
type Command =
  | show(folder: cli.File?, View)    // list every past and future update, and then the status
  | status(folder: cli.File?, View)  // print the buffer and the first missed update

data View {
  today: time.Date?,  // look from this date, such as 2027-01-08
}

Command is cli.Cli
View is cli.Cli { today as "--today DATE" }

fn local_today() -> Day {
  zone.local(system.time_zone()).to_local(Clock.now()).date.day_number()
}

fn View.day(self) -> Day { @today?.day_number() else local_today() }

fn folder_path(folder: cli.File?) -> Path { folder?.path() else "." }

fn show(folder: Path, today: Day, with_listing: Bool) -> Text {
  comic = plan.parse(io.read_text("{folder}/plan.txt"))
  outlook = Forecast(comic, calendar.updates(comic.chapters, comic.schedule))
  listing = if with_listing { report.listing(comic.chapters, outlook, today) } else { "" }
  listing + report.summary(outlook, today)
}

fn run(command: Command) -> Text {
  match command {
    :show(folder, view) => show(folder_path(folder), view.day(), with_listing: true)
    :status(folder, view) => show(folder_path(folder), view.day(), with_listing: false)
  }
}

// Prints the message on standard error, with any control characters escaped, and returns the code.
fn complain(exit_code: u8, message: Str) -> u8 {
  io.report(exit_code, "buffer: {system.unquoted_line(message)}")
}

fn main() -> u8 {
  command = cli.read<Command>("buffer") catch e { return cli.report(e) }
  output = run(command) catch failure {
    return match failure {
      Mistake { line: some(line), message } => complain(1, "plan.txt, line {line}: {message}")
      Mistake { line: none, message } => complain(1, message)
      calendar.Conflict(clash) => complain(1, report.conflict(clash))
      OffCalendar(_) => complain(1, "the plan runs past the year 9999")
      io.Error(e) => complain(2, "{e}")
      zone.UnknownZone(e) => complain(2, "{e}")
    }
  }

  io.with_stdout(add => add(output)) catch e { return complain(3, "the output is incomplete: {e}") }
  0
}
