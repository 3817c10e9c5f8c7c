// What the tests in this folder share. Each is a scene, which runs the real main on a simulated
// machine.
import time
import server/scenarios { CommandResult, move_clock, read_file, run_command, write_file }
import ../main
import ../printout { squeezed }

pub const small_plan = """
  post mon thu from 2027-01-04
  chapter 4 pages: The Lighthouse
  spread 2-3
  special 2027-01-10: Birthday
  chapter 3 pages
  draw 3 pages every 10 days
  finished 4 pages by 2027-01-03
  """

// The archive of `small_plan`, up to the day on which a scene begins.
pub const first_week = """
  date,chapter,first_page,last_page,special
  2027-01-04,1,1,1,The Lighthouse
  2027-01-07,1,2,3,The Lighthouse
  2027-01-10,,,,Birthday

  """

pub const every_command: List<Text> = ["show", "status", "recover", "publish"]

// The scene begins at noon UTC on Sunday, January 10, 2027, with `small_plan` and no archive.
pub fn with_comic(scene: fn()) {
  scenarios.run(main.main, autostart: false, files: [("plan.txt", small_plan)], () => {
    noon = time.parse("2027-01-10T12:00:00Z") else panic("that's a time")
    move_clock(noon - Clock.now())
    scene()
  })
}

// Writes a plan that has a `post` line, a `draw` line and then these lines.
pub fn write_plan(
  lines: Str,
  post: Str = "mon thu from 2024-01-01",
  draw: Str = "3 pages every 10 days",
  path: Str = "plan.txt",
) {
  write_file(path, "post {post}\ndraw {draw}\n{lines}\n")
}

// Her only chapter ended on January 4, and she has published through February 1.
pub fn after_weeks_off(scene: fn()) {
  with_comic(() => {
    write_plan("chapter 2 pages\nfinished 2 pages by 2023-12-31")
    expect printed_by("publish --through 2024-02-01")
      == ["Recorded Mon 2024-01-01 chapter 1, page 1", "Recorded Thu 2024-01-04 chapter 1, page 2"]
    scene()
  })
}

// Runs a command that has to succeed, and returns its lines with one space between words.
pub fn printed_by(command: Str) -> List<Text> {
  reply = run_command(command)
  expect reply.exit_code == 0 and reply.stderr == ""
  squeezed(reply.stdout)
}

pub fn refusal(message: Str) -> CommandResult {
  CommandResult { exit_code: 1, stderr: "buffer: {message}\n" }
}

// Runs a command that has to exit with 1, give this reason and leave the archive as it was.
pub fn check_refused(command: Str, reason: Str) {
  saved = read_file("archive.csv")
  reply = run_command(command)
  expect reply.exit_code == 1 and reply.stdout == "" and reply.stderr.contains(reason)
  expect read_file("archive.csv") == saved
}
