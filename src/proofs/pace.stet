// Lemmas for the search for a pace.
part of pace

// The unit of work shrinks as the pace's days grow.
// The unit of work depends on the pace, so what's due grows with its days, and what's done with its
// pages.
proof fn story_work_scales(plan: Plan, pace: Pace, pages: Int) {
  decreases pages
  claim forecast.story_work(with_pace(plan, pace), pages) * plan.artist.pace.days
    == forecast.story_work(plan, pages) * pace.days

  if pages > 0 { story_work_scales(plan, pace, pages - 1) }
}

proof fn special_work_scales(plan: Plan, pace: Pace, updates: [Update]) {
  decreases updates.size
  claim forecast.specials_in(with_pace(plan, pace), updates) * plan.artist.pace.days
    == forecast.specials_in(plan, updates) * pace.days

  if updates.size > 0 { special_work_scales(plan, pace, updates[..updates.size - 1]) }
}

proof fn work_done_scales(plan: Plan, pace: Pace, day: Int) {
  claim with_pace(plan, pace).artist.work_before(day) * plan.artist.pace.pages
    == plan.artist.work_before(day) * pace.pages
}

proof fn scaled_work_fits(
  slow: Pace,
  fast: Pace,
  due: Int,
  done: Int,
  new_due: Int,
  new_done: Int,
) {
  require is_no_faster(slow, fast) and 0 <= due <= done
  require new_due * slow.days == due * fast.days and new_done * slow.pages == done * fast.pages
  claim new_due <= new_done
}

proof fn faster_keeps_up(plan: Plan, pace: Pace, updates: [Update], day: Int) {
  spec faster = with_pace(plan, pace)

  require is_no_faster(plan.artist.pace, pace)
  require 0 <= forecast.work_in(plan, updates) <= plan.artist.work_before(day)

  claim forecast.work_in(faster, updates) <= faster.artist.work_before(day)

  story_work_scales(plan, pace, forecast.pages_in(updates))
  special_work_scales(plan, pace, updates)
  work_done_scales(plan, pace, day)
  scaled_work_fits(
    plan.artist.pace,
    pace,
    forecast.work_in(plan, updates),
    plan.artist.work_before(day),
    forecast.work_in(faster, updates),
    faster.artist.work_before(day),
  )
}

proof fn faster_is_no_later(slow: Forecast, fast: Forecast, at: Int) {
  spec pace = fast.plan.artist.pace

  require identical(fast.plan, with_pace(slow.plan, pace)) and fast.updates == slow.updates
  require is_no_faster(slow.plan.artist.pace, pace) and 0 <= at < slow.rows.size

  claim if fast.rows[at].ready is some(sooner) {
    slow.rows[at].ready is some(ready) and sooner <= ready
  }

  if fast.rows[at].ready is some(sooner) and slow.rows[at].ready is some(ready) and sooner > ready {
    faster_keeps_up(slow.plan, pace, slow.updates[..at + 1], ready)
    drawing.work_only_grows(fast.plan.artist, ready, sooner - 1)
  }
}

proof fn tight_rules_out_slower(
  comic: Comic,
  updates: [Update],
  today: Day,
  spare: Spare,
  pace: Pace,
  trial: Forecast,
) {
  require comes_of(comic, updates, pace, trial)
  claim if comic.has_tight(trial, today, spare) { is_too_slow(comic, updates, today, spare, pace) }

  if range_list(0, trial.rows.size).first_where(i => comic.is_tight(trial, today, spare, i))
      is some(at) {
    prove every slow: Forecast {
      if comes_of(comic, updates, slow.plan.artist.pace, slow)
          and is_no_faster(slow.plan.artist.pace, pace) {
        comic.has_tight(slow, today, spare)
      }
    } by {
      faster_is_no_later(slow, trial, at)
    }
  }
}

// A pace that leaves nothing tight is faster than hers, so it makes no past update late.
proof fn nothing_tight_is_recovery(
  comic: Comic,
  outlook: Forecast,
  today: Day,
  spare: Spare,
  pace: Pace,
  after: Forecast,
) {
  require comic.has_to_recover(outlook, today, spare)
  require comes_of(comic, outlook.updates, pace, after) and not comic.has_tight(after, today, spare)
  claim comic.recovers(outlook, after, today, spare)

  tight_rules_out_slower(comic, outlook.updates, today, spare, comic.plan.artist.pace, outlook)
  prove every i, row in after.rows { not row.is_late() } by {
    faster_is_no_later(outlook, after, i)
  }
}
