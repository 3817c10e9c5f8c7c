# buffer: a webcomic buffer calendar

Dates every update of a webcomic, compares the dates with the artist's drawing pace, and shows when
her buffer of finished pages runs out, the first update that she'd miss, and the shortest break
between chapters that prevents it. It also finds a pace, or breaks, that get her through the story.

Build it with `stet release -o out/buffer`. A comic is a folder with a `plan.txt` in it, such as
[example/](example/plan.txt).

    $ out/buffer status example --today 2027-01-08
    Today       Fri 2027-01-08
    Archive     0 updates recorded, and 9 waiting for `buffer publish`
    Buffer      4 pages
    Runs out    Thu 2027-02-11 (chapter 2, page 7)
    First miss  Mon 2027-02-15 (chapter 2, page 8), ready on Tue 2027-02-16

    Shortest break       Skip       After      Back on         Next miss
    to make that update  1 update   chapter 1  Mon 2027-01-25  Mon 2027-02-22 (chapter 2, pages 9-10)
    to finish chapter 2  2 updates  chapter 1  Thu 2027-01-28  Mon 2027-03-01 (chapter 3, page 1)
    to miss nothing      8 updates  chapter 1  Thu 2027-02-18  none
    To take one, add a line such as `break 2 updates` below that chapter.

| Command | What it does |
|-|-|
| `buffer status [FOLDER] [--today DATE]` | Prints the above. |
| `buffer show [FOLDER] [--today DATE]` | First lists every past and future update, with the buffer that it leaves. |
| `buffer recover [FOLDER] [--today DATE] [--spare DAYS]` | Gives a faster pace, and breaks to take instead, that get you through the story. |
| `buffer publish [FOLDER] [--through DATE]` | Records the updates up to today in the folder's `archive.csv`, and closes the days before today. |

**Run `publish` before you change the plan.** A recorded date never changes: a new schedule moves only
the later updates, and a plan that rewrites a published page or special is refused.

**Publish only through yesterday until today's update is really up,** by giving `--through` that date.
Otherwise today's update is recorded, and no break can skip it.

**Keep your old `post` lines,** and add a new one when your posting days change. They say which past days
were posting days, so without them a break that you've already taken can begin again.

The exit code is 0 even if an update would be missed. It's 1 for a mistake in the plan or the archive,
2 for a wrong option or a file that can't be used, and 3 if output was lost. Having no `archive.csv` is
fine, but one that's a broken link can't be used.

## Recovering
**Update your `finished` line first.** `recover` works from that line, and its new pace counts from the
day after the line's date, even if that was weeks ago.

    $ out/buffer recover example --today 2027-01-08 --spare 3
    First tight  Mon 2027-02-15 (chapter 2, page 8), ready on Tue 2027-02-16

    Draw faster from Fri 2027-01-08: draw 5 pages every 11 days

    Take breaks instead  Where            Back on
    break 3 updates      after chapter 1  Mon 2027-02-01
    break 6 updates      after chapter 2  Wed 2027-03-17
    The story then ends on Mon 2027-03-29.

A coming update is **tight** if it has work left, and is late or ready fewer than `--spare` calendar
days before its date. That's from 0, the default, to 365. To leave nothing tight, either replace your
`draw` line with the one given, or add **all** of the `break` lines. One such as `break 3 updates` goes
below the chapter that its row names. A chapter that has begun, or chapter 1, gets a dated break, which
can go anywhere in the plan. `recover` itself changes no file.

Every special counts, however far off, so a page may have to wait until after one. If no pace or no
breaks would do, it says so. If you've already missed an update, it gives `status`'s advice instead.

## Days that have gone
The plan can't say what you've really drawn since the `finished` line's date, so you're taken to have drawn
things in the order that they're due. A break that puts a page behind a special could hand that special
days that you've already spent on the page. So if any row of `status`'s table, or all of `recover`'s
breaks together, would lower how much of the story you're taken to have drawn before today, even by part
of a page, you get only this in place of that table and the line below it:

    Bring the plan's `finished` line up to date to see the breaks.

## Published chapters
Whenever `publish` records a page of a titled chapter, it writes the title in that row's last column,
which is headed `special`, as in `2024-01-04,1,2,2,Lighthouse`. From then on, that chapter number must
have exactly that title. So you can't move or delete the chapter, or put a new one above it.

**To rename a published chapter,** change its title in the plan, and in every row of `archive.csv` that
has it. There, a title with a comma or a `"` goes in quotes, with each `"` doubled: `"Salt, Sea"`.

**A chapter with no recorded title is known only by its number.** It can still be titled or renamed, but
if you move it, another chapter can take its dates with no warning. Its title is recorded with its next
page, or you can type it at the end of one of its rows. Chapters with the same title can't be told apart.

## Closed days
`publish` closes every day before the one that it runs through, even if it has nothing new to record,
and all days up to the last recorded update. Nothing is closed until a first update is recorded. A page
that would fall on a closed day moves to the first open day that can take it, and the rest follow. A new
special on a closed day is refused.

**Days off stay open if you don't run `publish`.** So run it before you add a chapter after time off, or
that chapter will be dated in the weeks that you took off.

**To reopen days by hand,** edit the end of `archive.csv`. Every day up to its last row is closed, and a
row with only a date, such as `2024-01-31,,,,`, is a day when nothing went out. Delete the rows from
the first day that you want back. That opens every day after the last row that's left, so to keep some
of those closed, add such a row for the last of them. The next `publish` closes the days again, so
change the plan first. An earlier `--through` reopens nothing. A row that's dated after the real today is
a mistake, unless you give `show`, `status` or `recover` a `--today`.

## The plan
| Line | Meaning |
|-|-|
| `post mon thu from 2027-01-04` | Your posting days, until the next `post` line begins. The earliest is the launch. |
| `chapter 12 pages: Title` | The next chapter. The title is optional. |
| `spread 5-6` | These pages of the chapter above go out together, as one update. |
| `open with 4 pages` | The first four pages of the chapter above go out together, as one update, on page 1's date. It's ready when all of them are finished. The number is from 1 to the chapter's length, and can't end halfway through a spread. A chapter has at most one such line. |
| `break 2 updates` | Skip this many story updates after the last page of the chapter above, counting closed posting days. Several lines add up, so split a "Skip" of over 1,000,000 over several lines. |
| `break 2027-07-01 to 2027-07-14` | No story updates on these days, or on a single date. You keep drawing. |
| `special 2027-02-14: Title` | A one-page extra that goes out on this date, in place of any story update. Before the colon you can write what's left to draw after the `finished` line's date: `3 pages`, `1 1/2 pages`, `1/2 page` or `finished`. A fraction here is more than 0 and less than 1, and its bottom is at most 12. |
| `draw 3 pages every 10 days` | Your pace, in working days. |
| `work mon tue wed thu fri` | Your working days. It's these five if you leave the line out. |
| `away 2027-03-01 to 2027-03-05` | No drawing on these days, or on a single date. Updates keep going out. |
| `finished 8 1/2 pages by 2027-01-03` | The story pages that you'd drawn by the end of that day, counting published ones. The fraction is optional. Edit this line as you go. A date after the real today is a mistake, unless you give `show`, `status` or `recover` a `--today`. |

A plan needs `post`, `chapter`, `draw` and `finished`. `#` begins a comment, except in a title.

You're taken to draw pages and specials in the order that they're due. An update goes out before that
day's drawing, so it has to be finished the day before. The `finished` line doesn't count specials, so
when you edit it, also write what's left of any coming special that you've worked on.

## What's proved, and what's tested
Each rule below is proved, unless it says otherwise. Reading the options, the plan and the archive is
only tested, and so is all that's printed. The proofs cover the runs that give an answer, and don't rule
out a crash. They take the `finished` line at its word, so a page that it counts is never late. Nor is a
special that's dated on or before it.

**The calendar** (src/calendar.stet)
- It has every story page once and in order, with both halves of a spread in one update, and at most
  one update a day. Every special is on its own date.
- The pages that a chapter opens with are in one update, which has no others.
- Published dates never change: closed days have the archive's updates, and nothing else. That's proved
  of chapter and page **numbers**. A plan is also accepted only if each title that was read from the
  archive is exactly the one that its chapter number has (src/comic.stet).
- Running `publish` moves no page, even in the middle of a break.
- A page that isn't published takes the first open posting day after the page before it that has no
  dated break or special. Between chapters, it first waits for exactly as many such days, open or
  closed, as the plan says to skip.
- Only tested: which weekday a date is, and that a fair plan isn't refused, before or after publishing.

**The forecast** (src/forecast.stet)
- An update is late exactly when it has work left, and the working days before it are too few for it
  and all that's due earlier. It's "ready on" the first day when they're enough. Nothing is rounded.
- An opening or a spread is on time only if every one of its pages is wholly finished as its day begins.
- A special's size, with its fraction, comes to exactly that many pages' work.
- An update's page number counts the pages up to it, and the first miss is the earliest late update.
- On any day from the `finished` line's date on, the buffer is the number of pages that are wholly
  finished and are due later. It's 0 on any day whose page is late.
- The buffer runs out at the first story update from today on that leaves none, unless that one ends
  the story on time. It's never said to last beyond a coming page that's late.
- Without `--today`, no command uses a `finished` line that's dated after today, or an archive that
  closes a day after today.
- Only tested: that an opening or a spread is counted as the right number of pages. What's late, the
  page numbers and the buffer all rest on that count, and so do the breaks and the pace below.
- Also only tested: which days she works or is away, that a special's size counts just when it's dated
  after the `finished` line, and that this line can't count more pages than the story has.

**A suggested break** (src/breaks.stet)
- It comes before a chapter that hasn't begun. With it, nothing is late up to the update that it's for,
  and "Back on" and "Next miss" are what she then gets.
- No shorter break before any such chapter would do.
- If one is needed and none is found, either none would do, or the search gave up.
- It's marked exactly when it would change how much of the story she's taken to have drawn before today.
- Only tested: that a marked break hides the table, that such a change is always a loss, that the search
  gives up only when a break pushes the story past the year 9999, that the break is in the latest place
  that works, and that each row of the table is for the update that it names.

**Recovering** (src/comic.stet, src/pace.stet and src/recovery.stet)
- The first tight update is the earliest one, and is found whenever there is one.
- With the new pace, nothing is tight or late, and no update moves.
- That pace wouldn't do with fewer pages, even in her present `draw` line's number of days. Nor would it
  with more days. If no pace is given, no number of pages would do in her present days. Only numbers up
  to the 1,000,000 that a plan takes are counted.
- No break that's listed could be shorter, or be left out.
- Checked on every run, before any breaks are listed: with all of them, nothing is tight or late, no
  recorded or past update moves, and she's taken to have drawn just as much of the story before today.
- Only tested: that only the last of those ever holds the breaks back, that a dated break is in the latest
  place that works and ends on an update, the "Back on" and last dates, and that no breaks would do when
  it says so.

**Publishing** (src/comic.stet, src/archive.stet and src/main.stet)
- `publish` saves every byte that the archive had, and then a line for exactly the updates that are due
  and not yet recorded, on the dates that the calendar gives them, each with its title. It records no
  late update, and none after today. It then adds an empty day's line just when that's needed to close
  the days before the one that it runs through, and never before a first update.
- A `publish` that's refused has completed no save. `show`, `status` and `recover` change no file.
- Only tested: that those lines and their titles read back as they were written, and close the days up to
  the last of them, which file they go to, that a broken link is refused, what today's date is, and that
  the archive survives a failed save, a crash or a second run at the same time.

Besides examples, the tests compare the program with a day-by-day model (src/model.tests) on generated
plans, including ones that are edited after publishing. One follows a comic through weeks of commands,
and compares what they print and save. Another copies the lines that `recover` prints into the plan, and
looks at the result.
