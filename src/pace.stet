// Finds a pace of drawing with which no update is tight.
part proofs/pace

import ./calendar { Update }
import ./comic { Comic }
import ./days { Day }
import ./drawing { Artist, Pace }
import ./forecast { Forecast, Spare }
import ./plan { Plan }
import ./story { max_count }

fn with_pace(plan: Plan, pace: Pace) -> Plan {
  Plan { ..plan, artist: Artist { ..plan.artist, pace } }
}

fn is_no_faster(pace: Pace, other: Pace) -> Bool {
  pace.pages * other.days <= other.pages * pace.days
}

// Whether this is the forecast that she gets by changing her `draw` line, and nothing else.
spec fn comes_of(comic: Comic, updates: [Update], pace: Pace, trial: Forecast) -> Bool {
  identical(trial.plan, with_pace(comic.plan, pace)) and trial.updates == updates
}

// Whether this pace leaves something tight, and so does every slower one.
spec fn is_too_slow(comic: Comic, updates: [Update], today: Day, spare: Spare, pace: Pace) -> Bool {
  every trial: Forecast {
    if comes_of(comic, updates, trial.plan.artist.pace, trial)
        and is_no_faster(trial.plan.artist.pace, pace) {
      comic.has_tight(trial, today, spare)
    }
  }
}

fn is_enough(comic: Comic, updates: [Update], today: Day, spare: Spare, pace: Pace) -> Bool {
  proved require calendar.is_in_order(updates)
  proved require is_too_slow(comic, updates, today, spare, comic.plan.artist.pace)
  claim if result {
    any trial: Forecast {
      comes_of(comic, updates, pace, trial) and not comic.has_tight(trial, today, spare)
    }
  } else {
    is_too_slow(comic, updates, today, spare, pace)
  }

  // A trial of a slower pace could take her drawing to the end of the calendar.
  if is_no_faster(pace, comic.plan.artist.pace) { return false }

  trial = Forecast(with_pace(comic.plan, pace), updates) catch _ {
    panic("drawing faster ends no later")
  }

  proof tight_rules_out_slower(comic, updates, today, spare, pace, trial)
  comic.first_tight(trial, today, spare) is none
}

// Returns the fewest pages that are enough in her present number of days, and the most days in
// which those are. Returns none if the most pages that a plan takes aren't enough.
pub fn needed(comic: Comic, outlook: Forecast, today: Day, spare: Spare) -> Pace? {
  proved require comic.has_to_recover(outlook, today, spare)

  claim if result is some(pace) {
    any after: Forecast {
      comes_of(comic, outlook.updates, pace, after) and comic.recovers(outlook, after, today, spare)
    }
  }

  // Fewer pages wouldn't do in her present days or more, and nor would those pages in more days.
  spec present_days = comic.plan.artist.pace.days
  claim if result is some(pace) { pace.days >= present_days }
  claim every other: Pace {
    every after: Forecast {
      if other.days >= present_days
          and comes_of(comic, outlook.updates, other, after)
          and not comic.has_tight(after, today, spare) {
        result is some(pace)
          and (other.pages > pace.pages or (other.pages == pace.pages and other.days <= pace.days))
      }
    }
  }

  updates = outlook.rows.map(row => row.update)
  prove updates == outlook.updates
  proof tight_rules_out_slower(comic, updates, today, spare, comic.plan.artist.pace, outlook)
  var found = Pace { pages: max_count, days: comic.plan.artist.pace.days }
  if not is_enough(comic, updates, today, spare, found) { return none }

  var too_few_pages = comic.plan.artist.pace.pages
  while found.pages - too_few_pages > 1 {
    invariant any trial: Forecast {
      comes_of(comic, updates, found, trial) and not comic.has_tight(trial, today, spare)
    }

    invariant 1 <= too_few_pages < found.pages and found.days == present_days
    invariant is_too_slow(comic, updates, today, spare, Pace { ..found, pages: too_few_pages })

    middle = Pace { ..found, pages: (too_few_pages + found.pages) / 2 }
    if is_enough(comic, updates, today, spare, middle) {
      found = middle
    } else {
      too_few_pages = middle.pages
    }
  }

  var too_many_days = max_count + 1
  while too_many_days - found.days > 1 {
    invariant any trial: Forecast {
      comes_of(comic, updates, found, trial) and not comic.has_tight(trial, today, spare)
    }

    invariant found.pages == too_few_pages + 1 and present_days <= found.days < too_many_days
    invariant too_many_days > max_count
      or is_too_slow(comic, updates, today, spare, Pace { ..found, days: too_many_days })

    middle = Pace { ..found, days: (found.days + too_many_days) / 2 }
    if is_enough(comic, updates, today, spare, middle) {
      found = middle
    } else {
      too_many_days = middle.days
    }
  }

  prove every after: Forecast {
    if comes_of(comic, updates, found, after) and not comic.has_tight(after, today, spare) {
      comic.recovers(outlook, after, today, spare)
    }
  } by {
    nothing_tight_is_recovery(comic, outlook, today, spare, found, after)
  }

  found
}
