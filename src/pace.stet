// Finds a pace of drawing with which no update is tight.
import ./calendar { Update }
import ./comic { Comic }
import ./days { Day }
import ./drawing { Artist, Pace }
import ./forecast { Forecast, Spare }
import ./plan { Plan }
import ./story { max_count }

fn with_pace(plan: Plan, pace: Pace) -> Plan {
  Plan { ..plan, artist: Artist { ..plan.artist, pace } }
}

fn is_no_faster(pace: Pace, other: Pace) -> Bool {
  pace.pages * other.days <= other.pages * pace.days
}

// Her present pace leaves something tight, so only a faster one needs a trial.
fn is_enough(comic: Comic, updates: [Update], today: Day, spare: Spare, pace: Pace) -> Bool {
  proved require calendar.is_in_order(updates)

  if is_no_faster(pace, comic.plan.artist.pace) { return false }

  trial = Forecast(with_pace(comic.plan, pace), updates) catch _ {
    panic("drawing faster ends no later")
  }

  comic.first_tight(trial, today, spare) is none
}

// Returns the fewest pages that are enough in her present number of days, and the most days in
// which those are. Returns none if the most pages that a plan takes aren't enough.
pub fn needed(comic: Comic, outlook: Forecast, today: Day, spare: Spare) -> Pace? {
  proved require comic.has_forecast(outlook)
  proved require comic.first_tight(outlook, today, spare) is not none

  updates = outlook.rows.map(row => row.update)
  var found = Pace { pages: max_count, days: comic.plan.artist.pace.days }
  if not is_enough(comic, updates, today, spare, found) { return none }

  var too_few_pages = comic.plan.artist.pace.pages
  while found.pages - too_few_pages > 1 {
    middle = Pace { ..found, pages: (too_few_pages + found.pages) / 2 }
    if is_enough(comic, updates, today, spare, middle) {
      found = middle
    } else {
      too_few_pages = middle.pages
    }
  }

  var too_many_days = max_count + 1
  while too_many_days - found.days > 1 {
    middle = Pace { ..found, days: (found.days + too_many_days) / 2 }
    if is_enough(comic, updates, today, spare, middle) {
      found = middle
    } else {
      too_many_days = middle.days
    }
  }

  found
}
