import ./calendar { History }
import ./helpers { day }
import ./plan

fn offered_break(comic: Comic, today: Day, goal: Goal) -> ShortestBreak? {
  match try shortest(comic, comic.forecast(), today, goal) {
    :offered(found) => found
    :withheld(_) => panic("no break in these tests undoes any drawing")
  }
}

// She posts on Mondays from January 4, and draws a page in two weeks.
fn advice_for(lines: Str, today: Str = "2027-01-04", goal: Goal? = none) -> ShortestBreak? {
  comic = Comic {
    plan: plan.parse("post mon from 2027-01-04\ndraw 1 page every 10 days\n{lines}", :any_date),
  }

  outlook = comic.forecast()
  miss = outlook.first_miss() else panic("the test's plan has no miss")
  offered_break(comic, day(today), goal else goal_of_making(miss))
}

const two_chapters = "chapter 2 pages\nchapter 5 pages\nfinished 2 pages by 2027-01-03"

test "the shortest break saves the first miss, and a longer one saves them all" {
  advice = advice_for(two_chapters) else panic("there's a break")
  expect advice.chapter_break == ChapterBreak { after_chapter: 1, updates: 1 }
  expect advice.resumes == day("2027-01-25")
  expect advice.next_miss?.day == day("2027-02-08")

  expect advice_for(two_chapters, goal: :everything) == ShortestBreak {
    chapter_break: ChapterBreak { after_chapter: 1, updates: 4 },
    resumes: day("2027-02-15"),
    next_miss: none,
  }
}

test "a break can begin today, but not once the next chapter has begun" {
  expect advice_for(two_chapters, today: "2027-01-18") is not none
  expect advice_for(two_chapters, today: "2027-01-19") is none
}

test "no break helps with a miss in the first chapter" {
  expect advice_for("chapter 3 pages\nchapter 3 pages\nfinished 1 page by 2027-01-03") is none
}

test "the break comes as late as it can" {
  lines = "chapter 1 page\nchapter 1 page\nchapter 2 pages\nchapter 3 pages"
  expect advice_for("{lines}\nfinished 2 pages by 2027-01-03")?.chapter_break
    == ChapterBreak { after_chapter: 2, updates: 1 }
}

test "a break makes room for a special by putting pages off until after it" {
  expect advice_for("{two_chapters}\nspecial 2027-01-19: Card")?.chapter_break
    == ChapterBreak { after_chapter: 1, updates: 1 }
  expect advice_for("{two_chapters}\nspecial 2027-01-19 2 pages: Card") is none
}

test "a page that moves behind a special has to wait for it too" {
  expect advice_for("{two_chapters}\nspecial 2027-01-29: Card")?.chapter_break
    == ChapterBreak { after_chapter: 1, updates: 3 }
}

test "a break that would run past 9999 isn't offered" {
  lines = "{two_chapters}\nbreak 2027-02-16 to 9999-12-31"
  expect advice_for(lines) is none
}

test "a break can follow a published chapter, but can't move a published page" {
  draft = Comic {
    plan: plan.parse(
      "post mon from 2027-01-04\ndraw 1 page every 10 days\n{two_chapters}",
      :any_date,
    ),
  }

  today = day("2027-01-18")

  between = Comic {
    ..draft,
    history: History { published: draft.unrecorded(today - 1), open_from: today - 1 },
  }

  expect offered_break(between, today, :page(4))?.chapter_break
    == ChapterBreak { after_chapter: 1, updates: 1 }

  begun = Comic {
    ..draft,
    history: History { published: draft.unrecorded(today), open_from: today + 1 },
  }

  expect offered_break(begun, today, :page(4)) is none
}

test "a goal that's already met needs no break" {
  expect advice_for(two_chapters, goal: :page(3)) is none
}

test "a break is offered if the story then ends on the last posting day of 9999" {
  expect advice_for("{two_chapters}\nbreak 2027-02-16 to 9999-12-26")?.chapter_break
    == ChapterBreak { after_chapter: 1, updates: 1 }
}

// Chapter 1 ended on January 4, and the next three Mondays are closed.
fn advice_after_weeks_off(lines: Str) -> ShortestBreak? {
  start = "post mon from 2027-01-04\ndraw 1 page every 10 days\nchapter 1 page"
  draft = Comic { plan: plan.parse("{start}\n{lines} pages by 2027-01-31", :any_date) }
  today = day("2027-02-01")
  history = History { published: draft.unrecorded(day("2027-01-04")), open_from: today }
  comic = Comic { ..draft, history }
  offered_break(comic, today, :everything)
}

test "a break's length takes in the closed days that no break covers yet" {
  expect advice_after_weeks_off("chapter 1 page\nfinished 1")?.chapter_break
    == ChapterBreak { after_chapter: 1, updates: 5 }
  expect advice_after_weeks_off("break 2 updates\nchapter 1 page\nfinished 1")?.chapter_break
    == ChapterBreak { after_chapter: 1, updates: 3 }
}

test "closed days don't lengthen a break after a later chapter" {
  expect advice_after_weeks_off("chapter 1 page\nchapter 1 page\nfinished 2")?.chapter_break
    == ChapterBreak { after_chapter: 2, updates: 1 }
}
