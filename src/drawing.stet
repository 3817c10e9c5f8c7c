// Works out when each piece of drawing will be finished.
import ./days { Day, OffCalendar, Span, Weekdays }
import ./story { Count, max_count }

// She draws this many pages in this many working days.
pub data Pace { pages: Count, days: Count }

// Less than a whole page.
pub data Fraction { numerator: Size, denominator: Count } where numerator < denominator

pub const no_fraction = Fraction { numerator: 0, denominator: 1 }

// The limit on the bottom of a special's fraction, and a number that each such bottom divides.
pub const max_special_denominator = 12
const special_parts = 27_720

// What's left to draw of a special, after the day on which her progress was counted.
pub data SpecialSize { pages: Size, partial: Fraction = no_fraction }
  where pages <= max_count, partial.denominator <= max_special_denominator

// How much of the story she had drawn by the end of a day. `partial` is of the next page.
pub data Progress { day: Day, pages: Size, partial: Fraction = no_fraction }

pub data Artist { pace: Pace, workdays: Weekdays, away: List<Span> = [], progress: Progress }

// Work is counted in a unit that's small enough for a page, a day's drawing, the partly drawn page
// and any special all to be whole numbers, so nothing is ever rounded.
pub type Work = i128 where it >= 0

// How finely a page is divided by the plan's fractions.
fn Artist.parts_per_page(self) -> Int { @progress.partial.denominator * special_parts }

pub fn Artist.work_per_page(self) -> Work { @pace.days * @parts_per_page() }

pub fn Artist.work_per_day(self) -> Work {
  claim result > 0
  claim result * @pace.days == @work_per_page() * @pace.pages

  @pace.pages * @parts_per_page()
}

pub fn Artist.work_on_special(self, size: SpecialSize) -> Work {
  // It's exactly that many pages' work, and that fraction of another's.
  claim (result - size.pages * @work_per_page()) * size.partial.denominator
    == @work_per_page() * size.partial.numerator

  parts =
    size.pages * special_parts + size.partial.numerator * (special_parts / size.partial.denominator)
  i128(parts) * (@pace.days * @progress.partial.denominator)
}

// Returns the work that's left on a page, which is numbered from 1 through the whole story.
pub fn Artist.work_left_on(self, page: Int) -> Work {
  // A page that's only partly drawn is never taken for finished.
  claim (result == 0) == (page <= @progress.pages)
  claim if page > @progress.pages + 1 { result == @work_per_page() }
  claim if page == @progress.pages + 1 {
    (@work_per_page() - result) * @progress.partial.denominator
      == @work_per_page() * @progress.partial.numerator
  }

  if page <= @progress.pages { return 0 }
  head_start = if page == @progress.pages + 1 {
    @progress.partial.numerator * @pace.days * special_parts
  } else {
    0
  }

  @work_per_page() - head_start
}

fn Artist.works_on(self, day: Int) -> Bool {
  @workdays.has(days.weekday(day)) and not @away.any(span => span.has(day))
}

// Returns the work that she does on this day, beyond her counted progress.
pub fn Artist.work_on(self, day: Int) -> Work {
  if day > @progress.day and @works_on(day) { @work_per_day() } else { 0 }
}

// The work that she can do after her progress was counted, and before this day begins.
pub spec fn Artist.work_before(self, day: Int) -> Int {
  range_list(@progress.day + 1, day).count(each => @works_on(each)) * @work_per_day()
}

// Whether this is the first day that begins with that much work done.
pub spec fn Artist.first_has(self, work: Int, day: Int) -> Bool {
  @work_before(day - 1) < work <= @work_before(day)
}

pub proof fn work_only_grows(artist: Artist, earlier: Int, later: Int) {
  require earlier <= later
  decreases later - earlier
  claim artist.work_before(earlier) <= artist.work_before(later)

  if earlier < later { work_only_grows(artist, earlier, later - 1) }
}

// Takes her through one job after another. What's left of a day goes to the next job.
pub type Desk {
  pub readonly artist: Artist,
  pub readonly assigned: ProofOnly<i128>,  // The work in all of the jobs so far.
  morning: Int,                            // The first day that no job has used.
  leftover: i128,                          // The work that's left in the day before that.
}
  claim @morning > @artist.progress.day
  claim @artist.work_before(@morning) == @assigned + @leftover
    and 0 <= @leftover < @artist.work_per_day()
  claim @assigned == 0 or @artist.work_before(@morning - 1) < @assigned

pub fn Desk.new(artist: Artist) -> Desk {
  claim result.artist == artist and result.assigned == 0

  Desk { artist, assigned: proof_only(0), morning: artist.progress.day + 1, leftover: 0 }
}

// Does the next job, and returns the first day on which it can be posted, or none if there was
// nothing to do. An update goes out before that day's drawing.
pub fn Desk.finish(edit self, work: Work) -> Day? {
  claim @artist == old @artist
  claim if succeeds {
    @assigned == old @assigned + work and (result is none) == (work == 0)
  }

  claim if succeeds and result is some(ready) { @artist.first_has(@assigned, ready) }

  if work == 0 { return none }

  var morning = @morning, available = @leftover
  while available < work {
    invariant @artist.work_before(morning) == @assigned + available
    invariant @artist.work_before(morning - 1) < @assigned + work

    if Day.of(morning) is none { fail OffCalendar {} }
    if @artist.works_on(morning) { available += @artist.work_per_day() }
    morning += 1
  }

  ready = Day.of(morning) else fail OffCalendar {}
  (@morning, @leftover) = (morning, available - work)
  @assigned = proof_only(@assigned + work)
  ready
}
