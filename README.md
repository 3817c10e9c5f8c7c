# buffer: a webcomic buffer calendar

`buffer` is a command for a webcomic artist who wants to know whether she can keep up with her schedule.
Your **buffer** is the story pages that you've wholly finished and that aren't due yet. It shrinks
whenever you post faster than you draw.

You write down your posting days, your drawing pace and your chapters. The program then dates every
update, and tells you when your buffer runs out, the first update that you'd miss, and the shortest break
between chapters that prevents it. It also keeps an archive, so that published dates never change.

## Your first plan
Build the program with `stet release -o out/buffer`. A comic is a folder with a text file named
`plan.txt` in it. Make a folder named `comic`, and save this as `comic/plan.txt`:

    post mon thu from 2024-01-01
    draw 3 pages every 10 days
    finished 4 pages by 2023-12-31

    chapter 6 pages: The Lighthouse
    spread 3-4
    chapter 12 pages: Salt

This says that you post on Mondays and Thursdays, and draw three pages in ten working days, which are
Monday to Friday. You had four pages finished on the evening before the launch. The story has two
chapters, and pages 3 and 4 of the first are a spread, so they go out together.

## An ordinary week
This is the comic's first week. The commands name their dates with `--today` and `--through`, so you'll
see just what's shown here on whatever day you try them. With your own comic, leave those options out,
and the program uses today's date where you are.

### 1. See where you stand
On Monday morning, ask for the status.

    $ out/buffer status comic --today 2024-01-01
    Today       Mon 2024-01-01
    Archive     0 updates recorded
    Buffer      3 pages
    Runs out    Thu 2024-01-18 (chapter 2, page 1)
    First miss  Thu 2024-02-01 (chapter 2, page 5), ready on Fri 2024-02-02

    Shortest break       Skip       After      Back on         Next miss
    to make that update  1 update   chapter 1  Mon 2024-01-22  Thu 2024-02-15 (chapter 2, page 8)
    to finish chapter 2  3 updates  chapter 1  Mon 2024-01-29  none
    To take one, add a line such as `break 2 updates` below that chapter.

One of your four pages goes out today, so your buffer is three. The update on January 18 is the first to
leave you with nothing in hand. The one on February 1 is the first that you'd miss, because a page has to
be finished by the day before it goes out.

### 2. Take a break
The table has up to three breaks: the shortest that prevents the first miss, the shortest that gets you
through that chapter, and the shortest that gets you through the whole story. You keep drawing during a
break. Here, skipping three updates is enough to miss nothing, so add that line below chapter 1:

    chapter 6 pages: The Lighthouse
    spread 3-4
    break 3 updates
    chapter 12 pages: Salt

Now there's no miss. Your buffer still runs out near the end, but each page is ready in time.

    $ out/buffer status comic --today 2024-01-01
    Today       Mon 2024-01-01
    Archive     0 updates recorded
    Buffer      3 pages
    Runs out    Thu 2024-02-29 (chapter 2, page 10)
    First miss  none

### 3. Record what has gone out
By Friday you've posted two pages. `publish` uploads nothing. It records them in `comic/archive.csv`.

    $ out/buffer publish comic --through 2024-01-05
    Recorded  Mon 2024-01-01  chapter 1, page 1
    Recorded  Thu 2024-01-04  chapter 1, page 2

Until it's recorded, a past date is only worked out from the plan, so an edit can still move it. A
recorded date never changes. A new schedule moves only the later updates, and a plan that rewrites a
published page or special is refused.

### 4. Bring the `finished` line up to date
The program assumes that you've kept to your pace since the `finished` line's date, so tell it what you
really drew. Say that you drew two and a half pages this week. The line counts the whole story so far,
including published pages, so change it to this:

    finished 6 1/2 pages by 2024-01-05

The half page isn't in your buffer yet, but the work on it carries over.

    $ out/buffer status comic --today 2024-01-05
    Today       Fri 2024-01-05
    Archive     2 updates recorded
    Buffer      4 pages
    Runs out    not in the updates to come
    First miss  none

To try the week again, put the first plan back and delete `comic/archive.csv`.

### Three habits to keep
- **Run `publish` before you change the plan,** once anything has gone out. Otherwise the change can move
  dates that have passed.
- **Publish only through yesterday until today's update is really up,** by giving `--through` that date.
  Today's update counts as still to come until it's recorded, and after that no break can skip it.
- **Keep your old `post` lines,** and add a new one when your posting days change. They say which past
  days were posting days, so without them a break that you've already taken can begin again.

## The commands
If you leave out the folder, it's the current one.

| Command | What it does |
|-|-|
| `buffer status [FOLDER] [--today DATE]` | It prints your buffer, your first miss and the breaks that would help. |
| `buffer show [FOLDER] [--today DATE]` | It lists every past and future update with the buffer that it leaves, and then prints the status. |
| `buffer recover [FOLDER] [--today DATE] [--spare DAYS]` | It gives a faster pace, and breaks to take instead, that get you through the story. |
| `buffer publish [FOLDER] [--through DATE]` | It records the updates up to today or an earlier date, and [closes the days](#closed-days) before that. It records nothing if the plan says that one of them was late. |

The exit code is 0 even if an update would be missed. It's 1 for a mistake in the plan or the archive,
2 for a wrong option or a file that can't be used, and 3 if output was lost. Having no `archive.csv` is
fine, but one that's a broken link can't be used.

## All that a plan can say
A plan needs `post`, `chapter`, `draw` and `finished` lines, and the others are optional. `#` begins a
comment, except in a title. [example/plan.txt](example/plan.txt) uses more of these lines, and
`out/buffer show example --today 2027-01-08` lists its updates.

| Line | Meaning |
|-|-|
| `post mon thu from 2027-01-04` | You post on these days, until the next `post` line begins. The earliest one is the launch. |
| `draw 3 pages every 10 days` | This is your pace, in working days. |
| `finished 8 1/2 pages by 2027-01-03` | You'd drawn this many story pages by the end of that day, counting published ones. The fraction is optional. |
| `chapter 12 pages: Title` | This is the next chapter. The title is optional. |
| `spread 5-6` | These pages of the chapter above go out together, as one update. |
| `open with 4 pages` | The first four pages of the chapter above are its **opening**. They go out as one update on page 1's date, which is ready when all of them are finished. The number is from 1 to the chapter's length. An opening may have whole spreads in it, but can't end halfway through one. A chapter has at most one such line. |
| `break 2 updates` | You skip this many story updates after the last page of the chapter above, counting closed posting days. Several lines add up, so split a "Skip" of over 1,000,000 over several lines. |
| `break 2027-07-01 to 2027-07-14` | No story update goes out on these days, or on a single date. You keep drawing. |
| `special 2027-02-14: Title` | A **special** is a one-page extra that goes out on this date, in place of any story update. It takes drawing time, but is never in your buffer. Before the colon you can write what's left to draw after the `finished` line's date: `3 pages`, `1 1/2 pages`, `1/2 page` or `finished`. A fraction here is more than 0 and less than 1, and its bottom is at most 12. |
| `work mon tue wed thu fri` | These are your working days. They're these five if you leave the line out. |
| `away 2027-03-01 to 2027-03-05` | You draw nothing on these days, or on a single date. Updates keep going out. |

You're taken to draw pages and specials in the order that they're due. The `finished` line doesn't count
specials, so when you edit it, also write what's left of any coming special that you've worked on. That
line is taken at its word, so a page that it counts is never late, and nor is a special that's dated on
or before it.

A number in the plan is at most 1,000,000, and so is the story's length in pages. A plan whose posting or
drawing runs past the year 9999 is refused.

## Rarer matters
### Recovering
`status` offers a break only between two chapters, before one that hasn't begun. It picks the latest place
where the break is shortest, and offers none that would push the story past the year 9999. If that doesn't
help, or you'd rather draw faster, ask `recover`.

**Update your `finished` line first.** `recover` works from that line, and its new pace counts from the
day after the line's date, even if that was weeks ago.

    $ out/buffer recover example --today 2027-01-08 --spare 3
    First tight  Mon 2027-02-15 (chapter 2, page 8), ready on Tue 2027-02-16

    Draw faster from Fri 2027-01-08: draw 5 pages every 11 days

    Take breaks instead  Where            Back on
    break 3 updates      after chapter 1  Mon 2027-02-01
    break 6 updates      after chapter 2  Wed 2027-03-17
    The story then ends on Mon 2027-03-29.

A coming update, even a special, is **tight** if it has work left, and is late or ready fewer than
`--spare` calendar days before its date. That's from 0, the default, to 365. To leave nothing tight,
either replace your `draw` line with the one given, or add **all** of the `break` lines. One such as
`break 3 updates` goes below the chapter that its row names. A chapter that has begun, or chapter 1, gets
a dated break, which can go anywhere in the plan. `recover` itself changes no file.

Every special counts, however far off, so a page may have to wait until after one. If no pace or no
breaks would do, it says so. If you missed an update before today, both `recover` and `status` tell you
how to mend the plan instead.

### Days that have gone
The plan can't say what you've really drawn since the `finished` line's date. A break that puts a page
behind a special could hand that special days that you've already spent on the page. So the breaks are
**withheld** if any row of `status`'s table, or all of `recover`'s breaks together, would lower how much
of the story you're taken to have drawn before today, even by part of a page. You then get only this in
place of that table and the line below it:

    Bring the plan's `finished` line up to date to see the breaks.

### Published chapters
Whenever `publish` records a page of a titled chapter, it writes the title in that row's last column,
which is headed `special`, as in `2024-01-04,1,2,2,The Lighthouse`. From then on, that chapter number must
have exactly that title. So you can't move or delete the chapter, or put a new one above it.

**To rename a published chapter,** change its title in the plan, and in every row of `archive.csv` that
has it. There, a title with a comma or a `"` goes in quotes, with each `"` doubled: `"Salt, Sea"`.

**A chapter with no recorded title is known only by its number.** It can still be titled or renamed, but
if you move it, another chapter can take its dates with no warning. Its title is recorded with its next
page, or you can type it at the end of one of its rows. Chapters with the same title can't be told apart.

### Closed days
Nothing new can go out on a day that's **closed**. `publish` closes every day before the one that it runs
through, even if it has nothing new to record, and all days up to the last recorded update. Nothing is
closed until a first update is recorded. A page that would fall on a closed day moves to the first open
day that can take it, and the rest follow. A new special on a closed day is refused.

**Days off stay open if you don't run `publish`.** So run it before you add a chapter after time off, or
that chapter will be dated in the weeks that you took off.

**To reopen days by hand,** edit the end of `archive.csv`. Every day up to its last row is closed, and a
row with only a date, such as `2024-01-31,,,,`, is a day when nothing went out. Delete the rows from
the first day that you want back. That opens every day after the last row that's left, so to keep some
of those closed, add such a row for the last of them. The next `publish` closes the days again, so
change the plan first. An earlier `--through` reopens nothing.

### Dates that haven't come
A `finished` line or a row of the archive that's dated after the real today is a mistake, unless you give
`show`, `status` or `recover` a `--today`. `publish` always compares them with the real today, and not
with `--through`.

## What's proved, and what's only tested
A proof covers every plan and archive, while a test tries only some. The proofs are about the runs that
give an answer, so they don't rule out a crash. They also rely on the jobs under
[Only tested](#only-tested), such as reading your plan and printing the answer.

### Proved
**The calendar** (src/calendar.stet and src/comic.stet)
- Every story page appears once and in order, every special is on its own date, and no day has two updates.
- Both halves of a spread go out together. An opening goes out whole, with no other pages.
- Closed days keep the archive's specials and its chapter and page numbers, and gain nothing else.
- A plan is accepted only if each chapter still has any title that was read for it from the archive.
- An unpublished page takes the first open posting day after the page before it that has no dated break
  or special. Between chapters, it first waits for exactly as many such days, open or closed, as the
  plan says to skip.
- Running `publish` moves no page, even in the middle of a break.

**Misses and the buffer** (src/forecast.stet and src/drawing.stet)
- An update is late exactly when it has work left, and the working days before it are too few for it
  and all that's due earlier. It's "ready on" the first day when they're enough.
- No fraction of a page or a special is rounded, and an update is on time only if all its pages are finished.
- An update's page number counts the pages up to it, and the first miss is the earliest late update.
- From the `finished` line's date on, the buffer is the number of wholly finished pages that are due later.
- The buffer runs out at the first story update from today on that leaves none, unless that one ends the
  story on time. It's 0 on any day whose page is late, and is never said to outlast a coming late page.

**The search for a break in `status`** (src/breaks.stet)
- The break comes before a chapter that hasn't begun, and no shorter one before any such chapter would do.
- With it, nothing is late up to the update that it's for, and "Back on" and "Next miss" are what you get.
- If a break is needed and none is found, either none would do, or the search gave up.
- It's classed as withheld exactly when it would change how much of the story you're taken to have drawn
  before today.

**Recovering** (src/comic.stet, src/pace.stet and src/recovery.stet)
- The first tight update is the earliest one, and is found whenever there is one.
- With the new pace, nothing is tight or late, and no update moves.
- That pace has the fewest pages that work in your present number of days, and then the most days that
  work with those pages, each up to 1,000,000. If none is given, no such number of pages would do.
- No break that's listed could be shorter, or be left out.

**Publishing and files** (src/comic.stet, src/archive.stet and src/main.stet)
- `publish` keeps every byte of the archive. It adds a row, with its date and title, for exactly the
  updates that are due and unrecorded, and never for one that's late or after today.
- It adds an empty day's row just when one is needed to close days, and never before a first update.
- A `publish` that's refused has completed no save. `show`, `status` and `recover` change no file.
- Without `--today`, no command uses a `finished` line or a closed day that's after today.

### Checked on every run
Before `recover` lists any breaks, it tries them all together. It checks that nothing is tight or late,
that no recorded or past update moves, and that you're taken to have drawn just as much of the story
before today.

### Only tested
- **Reading and printing.** The options, the plan and the archive are read correctly, including the
  archive's titles and closed days. A fair plan is accepted, and one with more pages finished than the
  story has is refused. All that's printed is right.
- **Days.** The program knows today's date, each date's weekday, and the days when you work or are away.
- **Sizes.** An opening or a spread counts as the right number of pages, which the misses, page numbers,
  buffer, breaks and pace all rest on. A special takes time only if it's dated after the `finished` line.
- **The breaks in `status`.** Each row is for the update that it names, and is in the latest place that
  works. The search gives up only past the year 9999. A withheld break hides the table, and would always
  have lost you drawing.
- **The breaks in `recover`.** Only the last of the checks above ever stops them. A dated break is in the
  latest place that works, and ends on an update. The "Back on" and last dates are right, and no breaks
  would do when it says so.
- **The archive's file.** The right file is saved, and its rows read back as they were written. It survives
  a failed save, a crash or a second run at the same time, and a broken link is refused.

## Working on the program
`stet prove --thorough` checks the proofs, and `stet test --thorough --scripts` runs all the tests.
- A module's own tests are beside it, in a file that ends in `.tests`.
- src/comic.tests compares the program with a day-by-day model on generated plans, including ones that
  are edited after publishing. The model is in src/model.tests and src/printout.tests.
- src/scenes/ runs whole commands on a simulated machine, with a file for each subject. One follows a
  comic through weeks of edits beside the model, and another runs the examples on this page.
- The scripts in test/ run the built program, mostly on the largest plans.
