// The command line and the files. The other modules use no ports.
import cli
import io
import system
import time
import zone
import ./advice
import ./archive
import ./calendar { Update }
import ./comic { Comic }
import ./days { DateLimit, Day, OffCalendar }
import ./forecast { Spare }
import ./plan { Mistake }
import ./report

// Dates a webcomic's updates, and shows when its buffer of finished pages runs out.
// FOLDER holds the comic's plan.txt and archive.csv, and is the current folder if it's left out.
type Command =
  | show(folder: cli.File?, View)        // list every past and future update, and the status
  | status(folder: cli.File?, View)      // print the buffer, the first miss and the break
  | recover(folder: cli.File?, Recover)  // find the pace or the breaks that get through the story
  | publish(folder: cli.File?, Publish)  // record what has gone out, which fixes its dates

data View {
  today: time.Date?,  // look from this date, such as 2027-01-08
}

data Recover {
  today: time.Date?,  // look from this date, such as 2027-01-08
  spare: Spare = 0,   // have each update ready this many days before its date
}

data Publish {
  through: time.Date?,  // stop at this date, and not at today
}

// Only what has already happened can be published.
type NotYet { day: Day }

// archive.csv is a link to a file that isn't there.
type BrokenLink {}

Command is cli.Cli
View is cli.Cli { today as "--today DATE" }
Recover is cli.Cli { today as "--today DATE", spare as "--spare DAYS" }
Publish is cli.Cli { through as "--through DATE" }

// No other command changes a file.
claim never uses files except [files.read, publish]

fn local_today() -> Day {
  zone.local(system.time_zone()).to_local(Clock.now()).date.day_number()
}

// Returns the day to look from, and how late the plan and the archive may be dated.
fn viewpoint(chosen_date: time.Date?) -> (Day, DateLimit) {
  if chosen_date is some(date) { return (date.day_number(), :any_date) }

  real_today = local_today()
  (real_today, :real_today(real_today))
}

fn folder_path(folder: cli.File?) -> Path { folder?.path() else "." }

fn read_plan(folder: Path, limit: DateLimit) -> plan.Plan {
  plan.parse(io.read_text("{folder}/plan.txt"), limit)
}

// Reading a broken link fails just as if there were no archive yet, so one is refused here.
fn archive_path(folder: Path) -> Path {
  path: Path = "{folder}/archive.csv"
  if io.exists(path) and io.stat(path) is none { fail BrokenLink {} }
  path
}

// Returns the comic, and the day to look at it from.
fn read_comic(folder: Path, chosen_date: time.Date?) -> (Comic, Day) {
  (today, limit) = viewpoint(chosen_date)
  saved: List<u8>? = io.read(archive_path(folder)) catch io.Error { reason: :missing, .. } { none }

  current_plan = read_plan(folder, limit)
  (Comic { plan: current_plan, history: archive.parse(archive.text_of(saved), limit) }, today)
}

fn show(folder: Path, view: View, with_listing: Bool) -> Text {
  claim never uses files except [files.read]

  (webcomic, today) = read_comic(folder, view.today)
  outlook = webcomic.forecast()
  listing = if with_listing { report.listing(webcomic, outlook, today) } else { "" }
  listing + report.summary(webcomic, outlook, today, advice.for_status(webcomic, outlook, today))
}

fn recover(folder: Path, options: Recover) -> Text {
  claim never uses files except [files.read]

  (webcomic, today) = read_comic(folder, options.today)
  outlook = webcomic.forecast()
  report.ways_to_recover(outlook, advice.for_recovery(webcomic, outlook, today, options.spare))
}

fn publish(folder: Path, options: Publish) -> Text {
  // It records up to the day that was asked for, or else today, and never the future.
  claim before Comic.unrecorded(_, last_day) {
    last local_today returned now
      and last_day <= now
      and last_day == (options.through?.day_number() else now)
  }

  // It never refuses anything after it has saved the archive.
  claim succeeds == (io.update returned _)
  claim never uses files except [files.read, io.update]

  real_today = local_today()
  through = options.through?.day_number() else real_today
  if through > real_today { fail NotYet { day: through } }

  path = archive_path(folder)
  limit = DateLimit.real_today(real_today)
  current_plan = read_plan(folder, limit)
  var added = List<Update>()
  io.update(path, contents => {
    // What's saved is the archive that was found, a line for each update that it lacks, and one
    // that closes the empty days after those.
    claim if succeeds {
      (contents else archive.blank.bytes).utf8() is some(text)
        and added
          == Comic { plan: current_plan, history: archive.parse(text, limit) }.unrecorded(through)
        and result == archive.with_csv_lines(
          text,
          current_plan.chapters,
          added,
          archive.parse(text, limit).empty_day_to_close(added, through),
        )
    }

    saved = archive.text_of(contents)
    webcomic = Comic { plan: current_plan, history: archive.parse(saved, limit) }
    added = webcomic.unrecorded(through)
    empty_day = webcomic.history.empty_day_to_close(added, through)
    archive.extended(saved, current_plan.chapters, added, empty_day).into_bytes()
  })

  report.receipt(added)
}

fn run(command: Command) -> Text {
  claim if command is not :publish(_, _) { publish never called }

  // Nothing rests on drawing that she can't have done yet, or on a closed day that hasn't come,
  // unless she chose the day to look from.
  claim before Comic.forecast(webcomic) {
    (command is :show(_, view) | :status(_, view) and view.today is not none)
      or (command is :recover(_, options) and options.today is not none)
      or (last local_today returned now
        and webcomic.plan.artist.progress.day <= now
        and webcomic.history.open_from <= now + 1)
  }

  match command {
    :show(folder, view) => show(folder_path(folder), view, with_listing: true)
    :status(folder, view) => show(folder_path(folder), view, with_listing: false)
    :recover(folder, options) => recover(folder_path(folder), options)
    :publish(folder, options) => publish(folder_path(folder), options)
  }
}

// Prints the message on standard error, with any control characters escaped, and returns the code.
fn complain(exit_code: u8, message: Str) -> u8 {
  io.report(exit_code, "buffer: {system.unquoted_line(message)}")
}

pub fn main() -> u8 {
  command = cli.read<Command>("buffer") catch e { return cli.report(e) }
  output = run(command) catch failure {
    return match failure {
      Mistake { line: some(line), message } => complain(1, "plan.txt, line {line}: {message}")
      Mistake { line: none, message } => complain(1, message)
      calendar.Conflict(clash) => complain(1, report.conflict(clash))
      comic.Retitled { recorded } => complain(1, report.retitled(recorded))
      comic.Unfinished(update) => complain(1, report.unfinished(update))
      archive.Damaged { message } => complain(1, "archive.csv is damaged: {message}")
      NotYet { day } => complain(2, "{days.label(day)} hasn't come yet, so it can't be published")
      OffCalendar(_) => complain(1, "the plan runs past the year 9999")
      BrokenLink(_) => complain(2, "archive.csv is a link to a file that isn't there")
      io.Error(e) => complain(2, "{e}")
      zone.UnknownZone(e) => complain(2, "{e}")
    }
  }

  io.with_stdout(add => add(output)) catch e { return complain(3, "the output is incomplete: {e}") }
  0
}
