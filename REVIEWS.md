# Reviews

## 2027-01-08, at 12ef4f2
One bug was found.

### Bug: moving, inserting or deleting a chapter silently changes published dates
Write this plan, and run `buffer publish --through 2024-01-04`. That records both pages of Lighthouse.

    post mon thu from 2024-01-01
    draw 3 pages every 10 days
    finished 2 pages by 2024-01-04
    chapter 2 pages: Lighthouse
    chapter 2 pages: Salt

Then swap the two `chapter` lines, and run `buffer show --today 2024-01-05`.

**The right answer** is to refuse the plan, with exit 1. SPEC.md says "Published dates never change",
NOTES.md's rule 3 adds "whatever I do to the plan", and README.md says that a plan that rewrites a
published page is refused.

**The program** exits 0 with no warning. It lists Salt, which never went out, as published, and gives
Lighthouse a new date, which it says that she'll miss:

    Archive         No.  Buffer  Update
    Mon 2024-01-01    1       -  chapter 1, page 1: Salt
    Thu 2024-01-04    2       0  chapter 1, page 2

    Coming up       No.  Buffer  Update
    Mon 2024-01-08    3       0  chapter 2, page 1: Lighthouse  LATE: ready on Thu 2024-01-11

Two likelier edits go the same way:
- Delete the Lighthouse line, as that chapter is done. All of Salt is listed as published, and nothing
  is coming up.
- Make the story one 4-page Lighthouse with `finished 4 pages`, publish as above, and then put
  `chapter 2 pages: Prologue` above it. `publish --through 2024-01-11` records Lighthouse's first two
  pages a second time, on 2024-01-08 and 2024-01-11, and the prologue never gets a date of its own.

Only mending a published chapter's title is also accepted today, and the owner may want to keep that.

### For the owner to decide
Each of these was seen, and none is ruled out by the spec.
1. **Replacing the `post` line during a break starts the break again.** Chapter 1 ends on 2024-01-04
   with `break 4 updates`, and she publishes through 01-19, so all four are taken and she's back on
   01-22. If she changes her line to `post mon fri from 2024-01-19`, in place of adding one, she's back
   on 02-02, with no warning. NOTES.md allows it. Should README.md tell her to keep old `post` lines?
2. **Last year's date in the `finished` line is believed.** With 20 pages posted on Mondays and
   Thursdays from 2027-01-11, and the pace above, `finished 2 pages by 2026-01-07` gives a buffer of 20
   and no miss on 2027-01-08. With 2027, it's 2, and a miss on 02-01. That's an easy slip in January,
   and `status` doesn't show the line's date. Should it?
3. **A special dated on the `finished` line's day counts as finished, whatever is left of it.** With
   `finished 4 pages by 2024-01-10`, `special 2024-01-10 2 pages: Poster` says that two pages are left
   after that day. Yet it's on time, takes no drawing time, and `publish` records it. NOTES.md allows it.
4. **Days off that weren't closed are recorded as updates.** Publish a chapter through its last day,
   2024-01-04, add two more pages as chapter 2 with `finished 4 pages by 2024-03-01`, and publish again.
   They're recorded on 01-08 and 01-11. README.md warns of this, but the program doesn't.

### What was tried
- A separate brute-force model with exact fractions, on about 7,400 random comics with openings, spreads,
  specials, breaks and time away, each published and edited over five rounds. All 111,000 runs of `show`,
  `recover` and `publish` agreed with it word for word, or were refused where it said so.
- 27 odd titles through the archive, an archive cut at every byte, doubled, or with CR LF or a byte-order
  mark, eight `publish` runs at once, full output, time zones, and the years 0 and 9999. Nothing was
  lost, and nothing panicked. An archive that's cut between rows reads as days reopened by hand.
- Links. A linked folder works. A plan or archive that's linked out of its folder is refused with exit 2,
  after advice about package.stet that an artist can't use.
- Speed. test/large.sh and test/opening.sh pass on 1,000,000 pages. Of about 1,200 random plans of up to
  3,000 pages, all but four took 3 s or less. The slowest `status` took 50 s, with 1,000 specials and one
  more in 9999, and 4 s without that one. On 600,000 pages with 1,000 `break` and `away` dates it took
  77 s. No real comic has either plan.

## 2027-01-08, second review, at 19bd104
One more bug was found. The code hasn't changed, so the bug and the questions above are still open.

### Bug: a suggested break saves a special with days that have already gone
Write this plan, and run `buffer publish --through 2024-01-13` and `buffer status --today 2024-01-13`.

    post mon thu from 2024-01-01
    draw 3 pages every 10 days
    finished 4 pages by 2023-12-31
    chapter 4 pages
    chapter 3 pages
    open with 3 pages
    special 2024-01-16 3 pages: Poster

She has kept exactly to the plan, so her ten working days so far went on chapter 2's three pages. The
poster takes ten more, and only one is left before its date.

**The right answer** is that no break can prevent the miss. NOTES.md's rule 6 is "If I take the break that
it suggests, I make that update", rule 8 says as much of `recover`, and rule 4 says that no work is lost
or invented. Both commands give that answer if the same progress is written as
`finished 7 pages by 2024-01-12`.

**The program** counts those three pages in her buffer, and also spends their days on the poster:

    Buffer      3 pages
    Runs out    not in the updates to come
    First miss  Tue 2024-01-16 (special: Poster), ready on Sat 2024-01-27

    Shortest break       Skip       After      Back on         Next miss
    to make that update  1 update   chapter 1  Thu 2024-01-18  Thu 2024-01-18 (chapter 2, pages 1-3)
    to miss nothing      4 updates  chapter 1  Mon 2024-01-29  none

Add `break 1 update` below chapter 1, and the same day's buffer drops from 3 to 0. The three finished pages
are now late, and the poster is on time, so `publish --through 2024-01-16` records it. `recover` offers
`break 4 updates`, which can't save it either.

One working day since the `finished` line is enough. Take out the opening, make the special one page, and
write `finished 4 pages by 2024-01-09`. On 01-11, `status` says that skipping 3 updates misses nothing.
With the same progress as `finished 4 3/10 pages by 2024-01-10`, it says that no break helps.

README.md tells her to update the `finished` line before `recover`, but not before `status`, whose output
gives no hint.

### For the owner to decide
Each of these was seen, and none is ruled out by the spec.
1. **"Run `publish` before you change the plan" can use up the suggested break.** Take
   `post mon fri from 2027-01-01`, the pace above, `finished 3 pages by 2027-01-07`, and chapters of 2 and
   4 pages. On 01-08, `status` says to skip that day's update. If she first runs `publish`, as README.md
   says, it records that very update. Her `break 1 update` is then accepted and does nothing, and she
   misses 01-11. Should README.md say to publish only through yesterday until today's update is up?
2. **A future date in the archive is believed.** README.md has her type empty days' rows by hand. On
   2027-01-08, a last row of `2027-12-31,,,,` closes the whole year. A miss on 01-11 becomes "First miss
   none" and "Nothing is tight", and `publish` says "Nothing new has gone out". Should it be refused, as
   a future `finished` line is?
3. **A "Skip" of 1,000 or more can't be copied.** A daily comic that's back from three closed years is told
   to skip `1,107 updates`. That line is refused, as "`1,107` isn't a whole number from 1 to 1,000,000",
   which doesn't tell her to drop the comma. `recover` prints no commas.
4. **A broken link counts as no archive.** If archive.csv links to a file in the same folder tree, and that
   file is renamed, `status` says "0 updates recorded", and `publish` records everything again in a new
   file. The old file isn't harmed.

### What was tried
- Copying the printed advice into the plan, on 15,000 random comics (60,000 runs). They had `--today`
  before the archive's end or the `finished` line, `--spare` up to 365, paces and fractions near
  1,000,000, and launches at the end of the calendar. Nothing panicked, and the program's next answer
  always bore its advice out. That check can't see the bug above, which was found by hand.
- 500 runs of `publish` that were sent a signal at a random moment, and writes that fail part of the way.
  The archive was always the old one or the new one, and after a signal the next run finished the job and
  cleared up. Closed output, output appended to the archive, its permissions, and one comic inside
  another were fine too.
- 29 odd folder names, 24 odd command lines, 19 hand edits of the archive, and 13 odd plan texts. A lone CR
  or U+2028 after a title makes the next line part of that title. Nothing else went wrong, beyond item 2.
- A comic that has run for 30 years, with 12,000 pages, 450 specials, 120 `post` lines and 800 `break` and
  `away` dates. Each command took under 0.3 s.
