// An archive that's damaged or can't be read is refused, and is never written over.
import file_details
import server/scenarios { main_host, read_file, run_command, write_file }
import ./setup { every_command, first_week, refusal, with_comic }

test "a damaged archive is reported, and left as it is" with scenarios {
  command = each(every_command)
  damaged = first_week.replace("1,2,3", "1,2,4")
  with_comic(() => {
    write_file("archive.csv", damaged)
    expect run_command(command) == refusal(
      "archive.csv is damaged: the row for 2027-01-07 isn't a page, a spread or a special"
    )
    expect read_file("archive.csv") == damaged
  })
}

test "an archive that isn't UTF-8 is reported, and left as it is" with scenarios {
  command = each(every_command)
  damaged = concat([first_week, [u8(0xe9)]])
  with_comic(() => {
    write_file("archive.csv", damaged)
    expect run_command(command) == refusal("archive.csv is damaged: it isn't UTF-8")
    expect scenarios.read_file_bytes("archive.csv") == damaged
  })
}

test "every command takes a damaged archive the same way" (position: u8, new_byte: u8?)
    with scenarios {
  var damaged = copy first_week.bytes
  index = Int(position) % damaged.size
  if new_byte is some(byte) { damaged[index] = byte } else { damaged.truncate(index) }
  with_comic(() => {
    write_file("archive.csv", damaged)
    verdicts = every_command.map(command => {
      reply = run_command(command)
      (reply.exit_code, reply.stderr)
    })

    expect verdicts.all(verdict => verdict == verdicts[0])
  })
}

test "wherever a link to the archive is broken, every command exits with 2 and writes nothing"
    with scenarios {
  target: Path = each("gone.csv", "shortcut", "archive.csv")
  next: Path = each("old/gone.csv", "gone/archive.csv", "plan.txt/archive.csv", "old")
  with_comic(() => {
    write_file("old/archive.csv", first_week)
    file_details.make_symlink(next, "shortcut")
    file_details.make_symlink(target, "archive.csv")
    saved = main_host().edit_disk(disk => copy disk.files)
    for command in every_command {
      reply = run_command(command)
      expect reply.exit_code == 2 and reply.stdout == "" and reply.stderr.contains("archive.csv")
    }

    expect main_host().edit_disk(disk => copy disk.files) == saved
  })
}
