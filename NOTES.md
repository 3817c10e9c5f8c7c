# Notes

## Rules that must always hold
1. Every page of my story appears once, and in order.
2. Both halves of a spread appear in the same update.
3. Once a day is closed, what went out on it never changes, even if that was nothing, whatever I do to
   the plan. So a date that I've published never changes.
4. A page counts only when I've wholly finished it, and no part of my work is lost or invented, on a
   page or on a special.
5. Story pages go out only on my posting days, and a special only on its own date.
6. If I take the break that it suggests, I make that update, and no shorter break would do.
7. Running `publish` never moves an update that `show` had dated, even in the middle of a break.
8. If I take the `draw` line that `recover` gives, or add all of its `break` lines, my plan is accepted,
   nothing is tight or late, and no recorded or past update moves.
9. No break that `recover` lists could be one update shorter, and its pace wouldn't do with one page
   fewer or one day more.
10. The pages that I open a chapter with go out in one update, which is on time only if every one of
    them is finished.
11. Once a chapter's title is recorded, no plan that gives its dates to a differently titled chapter is
    accepted.
12. No break that's suggested changes what I'm taken to have drawn before today.
13. A refused `publish` leaves my archive exactly as it was.

## Other rules
- A date is published once `publish` has recorded it. Until then a past date is only worked out from
  the plan, so a typo can still be mended, and an edit can still move it.
- A plan that loses a recorded title is refused with that title, even if its page numbers don't fit either.
- A day has at most one update, so a special replaces that day's story update.
- An opening may have whole spreads in it. Once a chapter's page 1 is published, a plan that changes
  which pages went out with it is refused.
- A special takes drawing time, but doesn't count toward the buffer.
- The buffer on a day is the story pages that are wholly finished as it begins, and are due after it.
  One finished half of a spread counts. Before the `finished` line's date it's shown as `-`, or as 0
  once all of that line's whole pages have gone out. On that date it includes all of them.
- The buffer runs out at the first story update, from today on, that leaves none. The story's last
  update counts only if it's late.
- A late update keeps its date in the listing, and so do those after it.
- Pages in the `finished` line count as on time, even for an update on that line's own date, and so does
  a special that's dated on or before it. If she posts late and adds no `break`, `publish` records the
  planned date.
- A special's fraction is judged as it's written, so `2/24` is a mistake. `0 1/2 pages` will do, as in
  the `finished` line, but `0 pages` has to be written `finished`.
- A special goes out even during a break, and doesn't count as one of a break's skipped updates.
- `status` suggests up to three breaks: the shortest that prevents the first miss, the shortest that gets
  her through that chapter, and the shortest that gets her through the whole story.
- A break prevents a miss if nothing is late up to and including that update. `status` offers one only
  before a chapter that hasn't begun, never before chapter 1, and in the latest place where it's shortest.
  One that would push the story past the year 9999 isn't offered.
- "Skip" is the number for the line that she'd add. It's on top of any break that's already there, and
  takes in the closed posting days that no break covers yet. Which closed days were posting days is
  worked out from the plan as it is now, leaving out those with a dated break or a special.
- A miss before today gets advice on mending the plan, in place of a break or a pace.
- An update is tight if it's unrecorded, is dated today or later, has work left, and is late or ready
  fewer than `--spare` calendar days before its date. That includes specials.
- `recover`'s pace has the fewest pages that work with her number of days, and then the most days that
  work with those pages, up to the 1,000,000 that a plan takes.
- `recover` gives each chapter in turn the shortest break with which nothing would be tight if the story
  ended there, counting every special. In a chapter that has begun, it's the latest such dated break.
- `recover`'s lines can be copied into the plan as they are. So their numbers have no commas, and a
  break of over 1,000,000 updates takes several rows, which add up.
- Today is the local date. Today's update counts as still to come, until `publish` records it.
- `publish` compares the `finished` line's date with the real today, and not with `--through`.
- `publish` refuses a future date, and records nothing if the plan says that a due update was late.
  Every command refuses a plan by which a published update was late.
- A published special has to stay in the plan, with its title. To correct the record itself, edit
  archive.csv by hand. An empty day's row with no update above it makes the archive damaged, and so
  does a row of over two pages that doesn't begin at page 1.
- A number in the plan is at most 1,000,000, and so is the story's length in pages, so that the
  arithmetic stays exact. A plan whose posting or drawing runs past the year 9999 is refused.
