# Reviews

## 2027-01-08, at 12ef4f2
One bug was found.

### Bug: moving, inserting or deleting a chapter silently changes published dates
Write this plan, and run `buffer publish --through 2024-01-04`. That records both pages of Lighthouse.

    post mon thu from 2024-01-01
    draw 3 pages every 10 days
    finished 2 pages by 2024-01-04
    chapter 2 pages: Lighthouse
    chapter 2 pages: Salt

Then swap the two `chapter` lines, and run `buffer show --today 2024-01-05`.

**The right answer** is to refuse the plan, with exit 1. SPEC.md says "Published dates never change",
NOTES.md's rule 3 adds "whatever I do to the plan", and README.md says that a plan that rewrites a
published page is refused.

**The program** exits 0 with no warning. It lists Salt, which never went out, as published, and gives
Lighthouse a new date, which it says that she'll miss:

    Archive         No.  Buffer  Update
    Mon 2024-01-01    1       -  chapter 1, page 1: Salt
    Thu 2024-01-04    2       0  chapter 1, page 2

    Coming up       No.  Buffer  Update
    Mon 2024-01-08    3       0  chapter 2, page 1: Lighthouse  LATE: ready on Thu 2024-01-11

Two likelier edits go the same way:
- Delete the Lighthouse line, as that chapter is done. All of Salt is listed as published, and nothing
  is coming up.
- Make the story one 4-page Lighthouse with `finished 4 pages`, publish as above, and then put
  `chapter 2 pages: Prologue` above it. `publish --through 2024-01-11` records Lighthouse's first two
  pages a second time, on 2024-01-08 and 2024-01-11, and the prologue never gets a date of its own.

Only mending a published chapter's title is also accepted today, and the owner may want to keep that.

### For the owner to decide
Each of these was seen, and none is ruled out by the spec.
1. **Replacing the `post` line during a break starts the break again.** Chapter 1 ends on 2024-01-04
   with `break 4 updates`, and she publishes through 01-19, so all four are taken and she's back on
   01-22. If she changes her line to `post mon fri from 2024-01-19`, in place of adding one, she's back
   on 02-02, with no warning. NOTES.md allows it. Should README.md tell her to keep old `post` lines?
2. **Last year's date in the `finished` line is believed.** With 20 pages posted on Mondays and
   Thursdays from 2027-01-11, and the pace above, `finished 2 pages by 2026-01-07` gives a buffer of 20
   and no miss on 2027-01-08. With 2027, it's 2, and a miss on 02-01. That's an easy slip in January,
   and `status` doesn't show the line's date. Should it?
3. **A special dated on the `finished` line's day counts as finished, whatever is left of it.** With
   `finished 4 pages by 2024-01-10`, `special 2024-01-10 2 pages: Poster` says that two pages are left
   after that day. Yet it's on time, takes no drawing time, and `publish` records it. NOTES.md allows it.
4. **Days off that weren't closed are recorded as updates.** Publish a chapter through its last day,
   2024-01-04, add two more pages as chapter 2 with `finished 4 pages by 2024-03-01`, and publish again.
   They're recorded on 01-08 and 01-11. README.md warns of this, but the program doesn't.

### What was tried
- A separate brute-force model with exact fractions, on about 7,400 random comics with openings, spreads,
  specials, breaks and time away, each published and edited over five rounds. All 111,000 runs of `show`,
  `recover` and `publish` agreed with it word for word, or were refused where it said so.
- 27 odd titles through the archive, an archive cut at every byte, doubled, or with CR LF or a byte-order
  mark, eight `publish` runs at once, full output, time zones, and the years 0 and 9999. Nothing was
  lost, and nothing panicked. An archive that's cut between rows reads as days reopened by hand.
- Links. A linked folder works. A plan or archive that's linked out of its folder is refused with exit 2,
  after advice about package.stet that an artist can't use.
- Speed. test/large.sh and test/opening.sh pass on 1,000,000 pages. Of about 1,200 random plans of up to
  3,000 pages, all but four took 3 s or less. The slowest `status` took 50 s, with 1,000 specials and one
  more in 9999, and 4 s without that one. On 600,000 pages with 1,000 `break` and `away` dates it took
  77 s. No real comic has either plan.
