# Notes

## Rules that must always hold
1. Every page of my story appears once, and in order.
2. Both halves of a spread appear in the same update.
3. Once a day is closed, what went out on it never changes, even if that was nothing, whatever I do to
   the plan. So a date that I've published never changes.
4. A page counts only when I've wholly finished it, and no part of my work is lost or invented, on a
   page or on a special.
5. Story pages go out only on my posting days, and a special only on its own date.
6. If I take the break that it suggests, I make that update, and no shorter break would do.
7. Running `publish` never moves an update that `show` had dated, even in the middle of a break.
8. If I take the `draw` line that `recover` gives, or add all of its `break` lines, my plan is accepted,
   nothing is tight or late, and no recorded or past update moves.
9. No break that `recover` lists could be one update shorter, and its pace wouldn't do with one page
   fewer or one day more.
10. The pages that I open a chapter with go out in one update, which is on time only if every one of
    them is finished.
11. Once a chapter's title is recorded, no plan that gives its dates to a differently titled chapter is
    accepted.
12. No break that's suggested changes what I'm taken to have drawn before today.
13. A refused `publish` leaves my archive exactly as it was.

## Other rules
- Each finished page of a spread or an opening counts toward the buffer, even if the others aren't
  finished. A day's buffer has the pages that are finished as it begins, and on the `finished` line's date
  it includes all of that line's. Before that date it's shown as `-`, or as 0 once those have all gone out.
- A late update keeps its date in the listing, and so do those after it. If she posts late and adds no
  `break`, `publish` records the planned date.
- A special's fraction is judged as it's written, so `2/24` is a mistake. `0 1/2 pages` will do, as in
  the `finished` line, but `0 pages` has to be written `finished`.
- A special goes out even during a break, and doesn't count as one of a break's skipped updates.
- A suggested number of updates to skip is on top of any break that's already there, and takes in the
  closed posting days that no break covers yet, leaving out those with a dated break or a special.
- `recover` gives each chapter in turn the shortest break with which nothing would be tight if the story
  ended there, counting every special.
- A number that she's meant to copy into the plan has no commas. `recover` splits a break of over
  1,000,000 updates into several rows, which add up.
- Every command refuses a plan that changes which pages went out together, drops or retitles a published
  special, or makes a published update late. One that loses a chapter's recorded title is refused with
  that title, even if its page numbers don't fit either.
- To correct the record itself, she edits archive.csv by hand. An empty day's row with no update above it
  makes the archive damaged, and so does a row of over two pages that doesn't begin at page 1.
