// The story: its chapters, and how their pages are grouped for release.

// Every number in a plan fits this, which keeps the arithmetic on fractions of a page exact.
pub const max_count = 1_000_000
pub type Count = Int where 1 <= it <= max_count

// Chapters are numbered from 1, and so are the pages of each chapter.
pub data Chapter {
  pages: Count,
  title: Text = "",
  spreads: Set<Int> = Set(),  // The first page of each two-page spread.
  opens_with: Count? = none,  // How many of its first pages go out together, as its opening.
  break_after: Size = 0,      // How many story updates are skipped before the next chapter.
}
  where every first in spreads { 1 <= first < pages and not spreads.has(first + 1) },
    opens_with is not some(last) or (last <= pages and not spreads.has(last))

// What one update adds to the story: a page, both halves of a spread, or a chapter's opening.
pub data Installment { chapter: Count, first: Count, last: Count }
  where fits_one_update(first, last)

// An update has a single page or a spread, unless it's an opening. That begins at page 1, and may
// have any number of pages.
pub fn fits_one_update(first: Count, last: Count) -> Bool {
  first == 1 or first <= last <= first + 1
}

pub fn Installment.pages(self) -> Int { @last - @first + 1 }

// Returns an empty text if the story has no titled chapter with this number.
pub fn title_of(chapters: [Chapter], number: Count) -> Str {
  chapter = chapters.get(number - 1) else return ""
  chapter.title
}

// Returns the installment that begins at this page.
fn Chapter.installment_at(self, number: Count, first: Count) -> Installment {
  if first == 1 and @opens_with is some(last) {
    return Installment { chapter: number, first, last }
  }

  Installment { chapter: number, first, last: if @spreads.has(first) { first + 1 } else { first } }
}

// Whether a reader who has just read `earlier` would turn to this page.
spec fn comes_next(chapters: [Chapter], earlier: Installment, chapter: Int, page: Int) -> Bool {
  if chapters.get(earlier.chapter - 1)?.pages == earlier.last {
    chapter == earlier.chapter + 1 and page == 1
  } else {
    chapter == earlier.chapter and page == earlier.last + 1
  }
}

// Whether these installments run from the story's first page to its last, with no gap or repeat.
pub spec fn tells_in_order(chapters: [Chapter], told: [Installment]) -> Bool {
  final = chapters.last() else return told.is_empty()
  told.first() is some(beginning)
    and beginning.chapter == 1
    and beginning.first == 1
    and (every i in 1..told.size {
      comes_next(chapters, told[i - 1], told[i].chapter, told[i].first)
    })
    and told.last() is some(ending)
    and ending.chapter == chapters.size
    and ending.last == final.pages
}

// Whether this is a whole opening, or else a whole spread, or else one page that's in neither.
pub spec fn is_whole(chapters: [Chapter], part: Installment) -> Bool {
  chapters.get(part.chapter - 1) is some(chapter)
    and part.last <= chapter.pages
    and not chapter.spreads.has(part.first - 1)
    and if chapter.opens_with is some(count) and part.first <= count {
      part.first == 1 and part.last == count
    } else {
      part.last == part.first + Int(chapter.spreads.has(part.first))
    }
}

// Whether the two chapters have the same pages, grouped into the same updates.
pub spec fn Chapter.has_pages_of(self, other: Chapter) -> Bool {
  other.pages == @pages and identical(other.spreads, @spreads) and other.opens_with == @opens_with
}

// Whether `changed` is the same chapter, apart from a break that skips this many more updates.
pub spec fn Chapter.gains_break(self, updates: Int, changed: Chapter) -> Bool {
  @has_pages_of(changed)
    and changed.title == @title
    and changed.break_after == @break_after + updates
}

// Whether the two stories differ only in that the second skips more updates after one chapter.
pub spec fn adds_break(chapters: [Chapter], changed: [Chapter], after: Int, updates: Int) -> Bool {
  changed.size == chapters.size and every i, chapter in chapters {
    chapter.gains_break(if i + 1 == after { updates } else { 0 }, changed[i])
  }
}

pub fn installments(chapters: [Chapter]) -> List<Installment> {
  claim tells_in_order(chapters, result)
  claim every part in result { is_whole(chapters, part) }

  var parts = List<Installment>(), number = 1, page = 1
  while number <= chapters.size {
    invariant 1 <= number <= chapters.size + 1 and page >= 1
    invariant if chapters.get(number - 1) is some(current) {
      page <= current.pages
        and not current.spreads.has(page - 1)
        and (page == 1 or page > (current.opens_with else 0))
    }

    invariant if parts.last() is some(latest) {
      parts[0].chapter == 1 and parts[0].first == 1 and comes_next(chapters, latest, number, page)
    } else {
      number == 1 and page == 1
    }

    invariant every i in 1..parts.size {
      comes_next(chapters, parts[i - 1], parts[i].chapter, parts[i].first)
    }

    invariant every each in parts { is_whole(chapters, each) }

    chapter = chapters[number - 1]
    part = chapter.installment_at(number, page)
    parts.push(part)
    (number, page) = if part.last == chapter.pages {
      (number + 1, 1)
    } else {
      (number, part.last + 1)
    }
  }

  parts
}

// A reader is never sent back to an earlier page, however far back it was.
pub proof fn never_turns_back(chapters: [Chapter], told: [Installment]) {
  require tells_in_order(chapters, told)
  claim every j in 0..told.size {
    every i in 0..j {
      told[i].chapter < told[j].chapter
        or (told[i].chapter == told[j].chapter and told[i].last < told[j].first)
    }
  }
}

// An update with any page of an opening or a spread has all of its pages.
pub proof fn nothing_is_split(chapters: [Chapter], part: Installment, page: Int) {
  require is_whole(chapters, part) and part.first <= page <= part.last

  spec chapter = chapters[part.chapter - 1]
  claim if chapter.opens_with is some(count) and page <= count {
    part.first == 1 and part.last == count
  }

  claim if chapter.spreads.has(page) { page + 1 <= part.last }
  claim if chapter.spreads.has(page - 1) { page - 1 >= part.first }
}

// There's only one way to tell a story, and a break doesn't change it.
pub proof fn told_one_way(
  chapters: [Chapter],
  changed: [Chapter],
  told: [Installment],
  retold: [Installment],
) {
  require changed.size == chapters.size
    and every i, chapter in chapters { chapter.has_pages_of(changed[i]) }

  require tells_in_order(chapters, told) and every part in told { is_whole(chapters, part) }
  require tells_in_order(changed, retold) and every part in retold { is_whole(changed, part) }
  claim retold == told

  prove every i in 0..min(told.size, retold.size) { retold[i] == told[i] }
}
