// Decides what `status` and `recover` advise her to do. report.stet puts that into words.
import ./breaks { Goal, ShortestBreak }
import ./comic { Comic }
import ./days { Day }
import ./drawing { Pace }
import ./forecast { Forecast, Row, Spare }
import ./pace
import ./recovery { Recovery }

// What a break in the status is for.
pub type Purpose = make_update | finish_chapter(Int) | miss_nothing

// The first update that she'd miss, and what to do about it.
pub data StatusAdvice { miss: Row, remedy: Remedy }

// `out_of_reach` is the first purpose that no break is enough for.
pub type Remedy =
  | already_missed
  | no_break_helps
  | withheld
  | offered(List<(Purpose, ShortestBreak)>, out_of_reach: Purpose?)

// What to do about the tight updates. `faster` is none if no pace is enough.
pub type RecoveryAdvice =
  | nothing_tight
  | already_missed(Row)
  | tight(first: Row, faster: Pace?, by_breaks: Recovery)

// No break or pace can prevent a miss before today, so she has to mend the plan instead.
fn has_passed(miss: Row, today: Day) -> Bool { miss.update.day < today }

// Returns none if she would miss nothing.
pub fn for_status(comic: Comic, outlook: Forecast, today: Day) -> StatusAdvice? {
  proved require comic.has_forecast(outlook)

  miss = try outlook.first_miss()
  StatusAdvice { miss, remedy: remedy_for(comic, outlook, today, miss) }
}

fn remedy_for(comic: Comic, outlook: Forecast, today: Day, miss: Row) -> Remedy {
  proved require comic.has_forecast(outlook)

  if has_passed(miss, today) { return :already_missed }

  var offers = List<(Purpose, ShortestBreak)>()
  for (purpose, goal) in goals_for(comic, miss) {
    match breaks.shortest(comic, outlook, today, goal) {
      // Each goal includes the one before it, so if one is out of reach, so are the rest.
      none if offers.is_empty() => return :no_break_helps
      none => return :offered(offers, purpose)
      some(:withheld(_)) => return :withheld
      some(:offered(found)) => {
        offers.push((purpose, found))
        if found.next_miss is none { break }
      }
    }
  }

  :offered(offers, none)
}

// The break that prevents the first miss may only put the trouble off, so further goals follow.
fn goals_for(comic: Comic, miss: Row) -> List<(Purpose, Goal)> {
  var goals: List<(Purpose, Goal)> = [(:make_update, breaks.goal_of_making(miss))]
  if miss.update.installment() is some(part) {
    last_page = comic.plan.chapters[..part.chapter].sum(chapter => chapter.pages)
    goals.push((:finish_chapter(part.chapter), :page(last_page)))
  }

  goals.push((:miss_nothing, :everything))
  goals
}

pub fn for_recovery(comic: Comic, outlook: Forecast, today: Day, spare: Spare) -> RecoveryAdvice {
  proved require comic.has_forecast(outlook)
  proved require every i in 0..comic.history.published.size { not outlook.rows[i].is_late() }

  if outlook.first_miss() is some(miss) and has_passed(miss, today) { return :already_missed(miss) }

  first = comic.first_tight(outlook, today, spare) else return :nothing_tight
  faster = pace.needed(comic, outlook, today, spare)
  :tight(first, faster, recovery.by_breaks(comic, outlook, today, spare))
}
