# Notes

## Open questions
SPEC.md is a brief, so these were decided here. The owner may want otherwise.

- **What does a break have to prevent?** Read closely, only the first miss, and a break that short
  often moves the trouble by a week. So that break is given first, and beside it the shortest ones
  that get her through that chapter and through the whole story.
- **When is a date published?** When `publish` has recorded it. Until then a past date is only worked
  out from the plan, so a typo can still be mended, and an edit can still move it.
- **Does a special replace the day's story update?** Yes. A day has at most one update.
- **Do specials count toward the buffer?** No. They take drawing time, but the buffer is story pages.

## Rules that must always hold
1. Every page of my story appears once, and in order.
2. Both halves of a spread appear in the same update.
3. A date that I've published never changes, whatever I do to the plan afterward.
4. A page counts only when I've wholly finished it, and no part of a day's work is lost or invented.
5. Story pages go out only on my posting days, and a special only on its own date.
6. If I take the break that it suggests, I make that update, and no shorter break would do.
