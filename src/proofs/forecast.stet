// Lemmas about the pages and the work in a list of updates.
part of forecast

// The updates that are due by a day are those before the first that's later.
pub proof fn due_up_to(updates: [Update], count: Int, day: Int) {
  require 0 <= count <= updates.size
  require every i, update in updates { (update.day <= day) == (i < count) }
  decreases updates.size
  claim pages_due(updates, day) == pages_in(updates[..count])

  if updates.size > 0 {
    due_up_to(updates[..updates.size - 1], min(count, updates.size - 1), day)
  }
}

proof fn specials_ahead_of_update(plan: Plan, updates: [Update], at: Int, page: Int) {
  require 0 <= at < updates.size
  require pages_in(updates[..at]) < page <= pages_in(updates[..at + 1])
  decreases updates.size
  claim specials_ahead_of(plan, updates, page) == specials_in(plan, updates[..at])
  claim page <= pages_in(updates)

  if at < updates.size - 1 {
    specials_ahead_of_update(plan, updates[..updates.size - 1], at, page)
  }
}

proof fn later_pages_wait_longer(plan: Plan, updates: [Update], page: Int, later: Int) {
  require page <= later
  decreases updates.size
  claim specials_ahead_of(plan, updates, page) <= specials_ahead_of(plan, updates, later)
  claim specials_ahead_of(plan, updates, later) <= specials_in(plan, updates)

  if updates.size > 0 {
    later_pages_wait_longer(plan, updates[..updates.size - 1], page, later)
  }
}

proof fn finished_in_order(plan: Plan, updates: [Update], page: Int, later: Int, day: Int) {
  claim if page <= later and is_finished(plan, updates, later, day) {
    is_finished(plan, updates, page, day)
  }

  if page <= later { later_pages_wait_longer(plan, updates, page, later) }
}

// So the finished pages can be counted by finding the last of them.
proof fn count_finished(
  plan: Plan,
  updates: [Update],
  day: Int,
  due: Int,
  finished: Int,
  last: Int,
) {
  require is_finished(plan, updates, finished, day)
  require finished >= last or not is_finished(plan, updates, finished + 1, day)
  decreases last - due
  claim range_list(due + 1, last + 1).count(page => is_finished(plan, updates, page, day))
    == max(min(finished, last) - due, 0)

  if last > due {
    count_finished(plan, updates, day, due, finished, last - 1)
    finished_in_order(plan, updates, last, finished, day)
  }
}

proof fn buffer_by_search(outlook: Forecast, day: Day, drawn: Int, posted: Int) {
  require 0 <= drawn <= outlook.later_pages.size and 0 <= posted <= outlook.rows.size
  require drawn == 0 or outlook.later_pages[drawn - 1] <= day
  require drawn == outlook.later_pages.size or outlook.later_pages[drawn] > day
  require every i, update in outlook.updates { (update.day <= day) == (i < posted) }
  claim buffer(outlook.plan, outlook.updates, day)
    == max(outlook.counted_pages + drawn - pages_in(outlook.updates[..posted]), 0)

  finished = outlook.counted_pages + drawn
  artist = outlook.plan.artist
  if drawn > 0 {
    drawing.work_only_grows(artist, outlook.later_pages[drawn - 1], day)
  }

  if drawn < outlook.later_pages.size {
    drawing.work_only_grows(artist, day, outlook.later_pages[drawn] - 1)
  }

  due_up_to(outlook.updates, posted, day)
  last = max(pages_in(outlook.updates), outlook.counted_pages)
  count_finished(
    outlook.plan,
    outlook.updates,
    day,
    pages_due(outlook.updates, day),
    finished,
    last,
  )
}

proof fn later_pages_are_whole(plan: Plan, pages: Int) {
  spec next = plan.artist.progress.pages + 1

  require next <= pages
  decreases pages

  claim story_work(plan, pages)
    == plan.artist.work_left_on(next) + (pages - next) * plan.artist.work_per_page()

  if pages > next { later_pages_are_whole(plan, pages - 1) }
}

// An update's pages get what's left of her work, once all that's due earlier is done.
proof fn drawn_of_update(plan: Plan, updates: [Update], at: Int, pages: Int, day: Int) {
  require 0 <= at < updates.size

  spec earlier = pages_in(updates[..at])
  spec work = story_work(plan, pages) - story_work(plan, earlier)
  spec left = max(plan.artist.work_before(day) - work_in(plan, updates[..at]), 0)

  require earlier <= pages <= pages_in(updates[..at + 1])
  decreases pages

  claim work >= 0
  claim drawn_of(plan, updates, pages, day)
    == drawn_of(plan, updates, earlier, day) + min(left, work)

  if pages > earlier {
    specials_ahead_of_update(plan, updates, at, pages)
    drawn_of_update(plan, updates, at, pages - 1, day)
  }
}
