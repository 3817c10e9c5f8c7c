// A slow, plain model of the README's rules, which calls none of the program's code. It lives
// through the days one at a time. Day 0 is Monday, January 4, 2027.
import random
import time

pub type Few = Int where 0 <= it <= 3
pub type Offset = Int where 0 <= it <= 40
pub type WeekdayBits = Int where 1 <= it <= 127

pub type Pieces = Int where 1 <= it <= 4

pub data ChapterSketch {
  first_is_spread: Bool,
  others_are_spreads: [Bool; 3],
  others: Few,
  opens_with: Pieces?,  // The `open with` line takes in up to this many single pages and spreads.
  break_after: Few,
}

pub type Bottom = Int where 1 <= it <= 12

// Its fraction of a page is `top % bottom` over `bottom`.
pub data SpecialSketch { day: Offset, pages: Few, top: Offset, bottom: Bottom }

// Every value of this is a valid plan.
pub data Sketch {
  first_chapter: ChapterSketch,
  chapters: [ChapterSketch?; 3],
  posting: WeekdayBits,
  changes: [(Offset, WeekdayBits)?; 2],
  dated_break: (Offset, Few)?,
  specials: [SpecialSketch?; 3],
  pace: (Few, Few),
  working: WeekdayBits,
  away: (Offset, Few)?,
  counted_on: Offset,
  finished: Offset,
  quarters: Few,
}

// What she does to her plan on the program's advice.
pub data Change {
  pace: (Int, Int)? = none,      // A new `draw` line's pages and days.
  dated: (Int, Int)? = none,     // A dated break's first day, and how many more it has.
  extra: List<(Int, Int)> = [],  // Each is a chapter, and how many more updates to skip after it.
  last_chapter: Int? = none,     // Where the story is supposed to end. `text` leaves this out.
}

pub fn break_after(chapter: Int, updates: Int) -> Change { Change { extra: [(chapter, updates)] } }

fn Change.extra_after(self, chapter: Int) -> Int {
  @extra.sum(((after, updates)) => if after == chapter { updates } else { 0 })
}

// A special has no pages, and is in chapter 0.
pub data Post { day: Int, chapter: Int, pages: List<Int> }

// What has been recorded, and the latest day that `publish` has run through since the first post.
pub data Archive { posts: List<Post> = [], through: Int = 0 }

pub fn Archive.is_closed(self, day: Int) -> Bool {
  day < @through or @posts.any(post => day <= post.day)
}

pub data Outcome {
  posts: List<Post>,
  late: List<Bool>,
  ready: List<Int?>,    // The morning after each post's last stroke, if it needs any.
  buffers: List<Int?>,  // On each day, until all is drawn and posted.
  on_story: List<Int>,  // The strokes that go to the story on each of those days.
}

pub fn date(day: Int) -> time.Date {
  time.Date { year: 2027, month: 1, day: 4 }.plus_days(day) else panic("the model stays near 2027")
}

fn has_day(bits: WeekdayBits, day: Int) -> Bool { ((bits >> (day % 7)) & 1) == 1 }

fn names(bits: WeekdayBits) -> Text {
  var text = ""
  for day, name in ["mon", "tue", "wed", "thu", "fri", "sat", "sun"] {
    if has_day(bits, day) { text.add(" {name}") }
  }

  text
}

fn covers(span: (Int, Int)?, day: Int) -> Bool {
  span is some((first, more)) and first <= day <= first + more
}

// Returns the number of pages in each of the chapter's single pages and spreads.
fn ChapterSketch.sizes(self) -> List<Int> {
  var sizes: List<Int> = [1 + Int(@first_is_spread)]
  for is_spread in @others_are_spreads[..@others] { sizes.push(1 + Int(is_spread)) }
  sizes
}

fn ChapterSketch.opening_pages(self) -> Int? { @sizes().first_items(try @opens_with).sum() }

// Returns the number of pages in each of the chapter's updates.
fn ChapterSketch.update_sizes(self) -> List<Int> {
  var sizes = @sizes()
  while sizes[0] < (@opening_pages() else 0) {
    next = sizes.remove(1)
    sizes[0] += next
  }

  sizes
}

pub fn Sketch.story(self) -> List<ChapterSketch> {
  var story: List<ChapterSketch> = [@first_chapter]
  story.append(@chapters.filter_map(chapter => chapter))
  story
}

pub fn Sketch.pages_through(self, chapter: Int) -> Int {
  @story()[..chapter].sum(each => each.sizes().sum())
}

fn random_chapter(edit rng: random.Rng) -> ChapterSketch {
  ChapterSketch {
    first_is_spread: rng.below(4) == 0,
    others_are_spreads: [rng.below(4) == 0, rng.below(4) == 0, rng.below(4) == 0],
    others: rng.below(4),
    opens_with: if rng.below(3) == 0 { 1 + rng.below(4) } else { none },
    break_after: rng.below(2),
  }
}

fn random_special(edit rng: random.Rng) -> SpecialSketch {
  bottom = if rng.below(2) == 0 { 1 } else { 2 + rng.below(11) }
  SpecialSketch { day: rng.below(41), pages: rng.below(4), top: rng.below(bottom), bottom }
}

// Returns a plan whose first chapter is finished, and whose artist is slow.
pub fn falling_behind(edit rng: random.Rng) -> Sketch {
  first_chapter = random_chapter(edit rng)
  Sketch {
    first_chapter,
    chapters: [random_chapter(edit rng), random_chapter(edit rng), random_chapter(edit rng)],
    posting: 1 + rng.below(127),
    changes: [(rng.below(41), 1 + rng.below(127)), none],
    dated_break: (rng.below(41), rng.below(4)),
    specials: [random_special(edit rng), random_special(edit rng), none],
    pace: (rng.below(2), 1 + rng.below(3)),
    working: 1 + rng.below(127),
    away: (rng.below(41), rng.below(4)),
    counted_on: rng.below(4),
    finished: first_chapter.sizes().sum() + rng.below(3),
    quarters: rng.below(4),
  }
}

// The part of a plan that she rewrites.
pub type Edit = schedule | chapter_breaks | first_chapter | later_chapters | specials | drawing

fn Sketch.with_breaks_of(take self, updates: Few) -> Sketch {
  @first_chapter.break_after = updates
  for edit slot in @chapters {
    if edit slot is some(chapter) { chapter.break_after = updates }
  }

  self
}

// Returns this plan with one part of it taken from the other.
pub fn Sketch.edited(self, part: Edit, other: Sketch) -> Sketch {
  match part {
    :schedule => Sketch {
      ..self,
      posting: other.posting,
      changes: other.changes,
      dated_break: other.dated_break,
    }
    :chapter_breaks => @with_breaks_of(other.first_chapter.break_after)
    :first_chapter => Sketch { ..self, first_chapter: other.first_chapter }
    :later_chapters => Sketch { ..self, chapters: other.chapters }
    :specials => Sketch { ..self, specials: [@specials[0], other.specials[1], other.specials[2]] }
    :drawing => Sketch {
      ..self,
      pace: other.pace,
      working: other.working,
      away: other.away,
      counted_on: other.counted_on,
      finished: other.finished,
      quarters: other.quarters,
    }
  }
}

pub fn Sketch.randomly_edited(self, edit rng: random.Rng) -> Sketch {
  @edited(Edit.all[rng.below(Edit.all.size)], falling_behind(edit rng))
}

fn Sketch.finished_pages(self) -> Int { @finished % @pages_through(@story().size) }

fn Sketch.routines(self) -> Map<Int, WeekdayBits> {
  var routines = Map<Int, WeekdayBits>()
  routines[0] = @posting
  for (day, bits) in @changes.filter_map(change => change) { routines[day] = bits }
  routines
}

fn Sketch.specials_by_day(self) -> Map<Int, SpecialSketch> {
  var specials = Map<Int, SpecialSketch>()
  for special in @specials.filter_map(slot => slot) { specials[special.day] = special }
  specials
}

fn SpecialSketch.size_text(self) -> Text {
  whole = if @pages > 0 { "{@pages} " } else { "" }
  partial = if @top % @bottom > 0 { "{@top % @bottom}/{@bottom} " } else { "" }
  if whole.is_empty() and partial.is_empty() { "finished" } else { "{whole}{partial}pages" }
}

fn Sketch.pace_with(self, change: Change) -> (Int, Int) {
  change.pace else (@pace.0 + 1, @pace.1 + 1)
}

pub fn Sketch.text(self, change: Change = Change {}) -> Text {
  pace = @pace_with(change)
  var text = "draw {pace.0} pages every {pace.1} days\nwork{names(@working)}\n"
  partial = if @quarters > 0 { "{@quarters}/4" } else { "" }
  text.add("finished {@finished_pages()} {partial} pages by {date(@counted_on - 1)}\n")
  for day, bits in @routines() { text.add("post{names(bits)} from {date(day)}\n") }
  if @dated_break is some((first, more)) {
    text.add("break {date(first)} to {date(first + more)}\n")
  }

  if change.dated is some((first, more)) {
    text.add("break {date(first)} to {date(first + more)}\n")
  }

  if @away is some((first, more)) { text.add("away {date(first)} to {date(first + more)}\n") }
  for day, special in @specials_by_day() {
    text.add("special {date(day)} {special.size_text()}: Card\n")
  }

  for index, chapter in @story() {
    text.add("chapter {chapter.sizes().sum()} pages\n")
    if chapter.opening_pages() is some(count) { text.add("open with {count} pages\n") }
    var page = 1
    for size in chapter.sizes() {
      if size == 2 { text.add("spread {page}-{page + 1}\n") }
      page += size
    }

    if chapter.break_after > 0 { text.add("break {chapter.break_after} updates\n") }
    extra = change.extra_after(index + 1)
    if extra > 0 { text.add("break {extra} updates\n") }
  }

  text
}

fn Sketch.posts(self, archive: Archive, change: Change) -> List<Post> {
  // Each story day takes the next of these, and none is a skipped update.
  var queue = Deque<Post?>(), page = 1
  for index, chapter in @story()[..change.last_chapter else @story().size] {
    for size in chapter.update_sizes() {
      pages = List.filled_by(size, i => page + i)
      queue.push_back(Post { day: 0, chapter: index + 1, pages })
      page += size
    }

    for _ in 0..chapter.break_after + change.extra_after(index + 1) { queue.push_back(none) }
  }

  // The first of them have the archive's dates, whatever was skipped between those.
  var posts = List<Post>(), resumes = 0
  for recorded in archive.posts.filter(post => post.chapter > 0) {
    while queue.first() is some(none) { _ = queue.pop_front() }
    if queue.pop_front() is some(some(post)) { posts.push(Post { ..post, day: recorded.day }) }
    resumes = recorded.day + 1
  }

  specials = @specials_by_day()
  routines = @routines()
  var day = 0, posting = @posting
  while queue.size > 0 or day <= 40 {
    posting = routines.get(day) else posting
    if specials.has(day) {
      posts.push(Post { day, chapter: 0, pages: [] })
    } else if day >= resumes
        and has_day(posting, day)
        and not covers(@dated_break, day)
        and not covers(change.dated, day) {
      has_to_wait = archive.is_closed(day) and queue.first() is some(some(_))
      if not has_to_wait and queue.pop_front() is some(some(post)) {
        posts.push(Post { ..post, day })
      }
    }

    day += 1
  }

  posts.sorted_by(post => post.day)
}

// Whether the plan has just the archive's posts, on the closed days.
pub fn Sketch.keeps(self, archive: Archive) -> Bool {
  @posts(archive, Change {}).filter(post => archive.is_closed(post.day)) == archive.posts
}

pub fn Sketch.play(self, archive: Archive = Archive {}, change: Change = Change {}) -> Outcome {
  posts = @posts(archive, change)
  pace = @pace_with(change)

  // For each post, the strokes that each of its sheets still needs.
  var fineness = 1
  for _, special in @specials_by_day() { fineness *= special.bottom }
  quarter = pace.1 * fineness
  var left = posts.map(post => {
    if post.chapter > 0 {
      post.pages.map(page => quarter * (4 * (page - @finished_pages()) - @quarters).clamp(0, 4))
    } else if post.day < @counted_on {
      List<Int>()
    } else {
      SpecialSketch { pages, top, bottom, .. } = @specials_by_day()[post.day]
      List.filled(pages, 4 * quarter) + [4 * quarter * (top % bottom) / bottom]
    }
  })

  var late = List<Bool>(), ready = List<Int?>.filled(posts.size, none), buffers = List<Int?>()
  var on_story = List<Int>(), day = 0
  while late.size < posts.size or left.any(sheets => sheets.sum() > 0) {
    if posts.get(late.size)?.day == day { late.push(left[late.size].sum() > 0) }

    var buffer = 0
    for later in late.size..posts.size {
      if posts[later].chapter > 0 { buffer += left[later].count(strokes => strokes == 0) }
    }

    buffers.push(if day < @counted_on - 1 and buffer > 0 { none } else { buffer })

    on_story.push(0)
    if day >= @counted_on and has_day(@working, day) and not covers(@away, day) {
      var energy = 4 * pace.0 * fineness
      for at, edit sheets in left {
        for edit strokes in sheets {
          spent = min(strokes, energy)
          strokes -= spent
          energy -= spent
          if posts[at].chapter > 0 { on_story[day] += spent }
          if spent > 0 { ready[at] = day + 1 }
        }
      }
    }

    day += 1
  }

  Outcome { posts, late, ready, buffers, on_story }
}

// Whether she's taken to have drawn less of the story before today, once she makes this change.
pub fn Sketch.is_set_back_by(self, archive: Archive, today: Int, change: Change) -> Bool {
  days_gone = max(today, 0)
  @play(archive, change).on_story.first_items(days_gone).sum()
    < @play(archive).on_story.first_items(days_gone).sum()
}

// Returns the post that leaves her with nothing in hand.
pub fn Outcome.runs_out(self, today: Int) -> Post? {
  for at, post in @posts {
    is_finale = @posts[at + 1..].all(later => later.chapter == 0)
    if post.chapter == 0 or post.day < today or (is_finale and not @late[at]) { continue }
    if @buffers[post.day] == 0 { return post }
  }

  none
}

pub fn Outcome.first_miss(self) -> Post? { @posts[try @late.find(true)] }

// A break, and what comes of taking it.
pub data Suggestion { after_chapter: Int, extra: Int, resumes: Int, next_miss: Post? }

// Tries every break in turn, and returns the first that leaves nothing late up to the post that
// `is_goal` picks, or nothing at all if it picks none.
pub fn Sketch.best_break(
  self,
  archive: Archive,
  today: Int,
  is_goal: fn(Post) -> Bool,
) -> Suggestion? {
  past = @play(archive).posts.filter(post => post.day < today or archive.posts.has(post))
  open = @story().size - 1

  // The slowest artist needs under 1,300 days for the longest plan.
  for extra in 1..=1300 {
    var can_help = false
    for after_chapter in reverse 1..=open {
      if past.any(post => post.chapter == after_chapter + 1) { continue }
      outcome = @play(archive, break_after(after_chapter, extra))
      back = outcome.posts.first_where(post => post.chapter > after_chapter)
        else panic("a chapter follows the break")
      found = Suggestion {
        after_chapter,
        extra,
        resumes: back.day,
        next_miss: outcome.first_miss(),
      }

      miss = found.next_miss else return found
      if outcome.posts.first_where(is_goal) is some(goal) and goal.day < miss.day { return found }

      // Once a miss comes before the story is back, a longer break there changes nothing.
      if miss.day >= back.day { can_help = true }
    }

    if not can_help { return none }
  }

  panic("a break that long is always enough")
}

// What `recover` is asked.
pub data Question { sketch: Sketch, archive: Archive, today: Int, spare: Int }

pub fn Question.play(self, change: Change = Change {}) -> Outcome { @sketch.play(@archive, change) }

fn Question.is_coming(self, post: Post) -> Bool {
  post.day >= @today and not @archive.posts.has(post)
}

// Returns the place of the first tight post.
pub fn Question.first_tight(self, outcome: Outcome) -> Int? {
  for at, post in outcome.posts {
    ready = outcome.ready[at] else continue
    if @is_coming(post) and (outcome.late[at] or post.day - ready < @spare) { return at }
  }

  none
}

fn Question.is_solved_by(self, change: Change) -> Bool { @first_tight(@play(change)) is none }

// Tries each number of pages in turn, and then each number of days.
pub fn Question.best_pace(self) -> (Int, Int)? {
  var pages = 1, days = @sketch.pace.1 + 1
  if not @is_solved_by(Change { pace: (1_000_000, days) }) { return none }
  while not @is_solved_by(Change { pace: (pages, days) }) { pages += 1 }
  while @is_solved_by(Change { pace: (pages, days + 1) }) { days += 1 }
  (pages, days)
}

// Returns the first special that's tight though the story waits until after them all.
pub fn Question.lost_special(self) -> Post? {
  next = try @play().posts.first_where(post => @is_coming(post))
  outcome = @play(Change { dated: (next.day, 40) })
  tight = outcome.posts[try @first_tight(outcome)]
  if tight.chapter == 0 { tight } else { none }
}

// Returns the dated break that begins on this story day, and ends on the last that it skips.
fn Sketch.skipping(self, first: Int, updates: Int) -> (Int, Int) {
  (routines, specials) = (@routines(), @specials_by_day())
  var day = -1, posting = @posting, skipped = 0
  while skipped < updates {
    day += 1
    posting = routines.get(day) else posting
    is_free = not specials.has(day) and not covers(@dated_break, day)
    if day >= first and has_day(posting, day) and is_free { skipped += 1 }
  }

  (first, day - first)
}

// Tries each length in turn, and in each place from the latest back. Adds the first break that gets
// her through the chapter, and returns the first post that it holds back.
pub fn Question.add_break(self, edit taken: Change, chapter: Int) -> Post? {
  so_far = Change { ..taken, last_chapter: chapter }
  posts = @play(so_far).posts.filter(post => post.chapter == chapter)
  coming = posts.filter(post => @is_coming(post))
  if coming.is_empty() or @is_solved_by(so_far) { return none }

  has_begun = not @is_coming(posts[0])
  places = if has_begun { coming[..] } else { coming[..1] }
  for updates in 1..=1300 + @spare {
    for held in reverse places {
      change = if has_begun or chapter == 1 {
        Change { ..so_far, dated: @sketch.skipping(held.day, updates) }
      } else {
        Change { ..so_far, extra: so_far.extra + [(chapter - 1, updates)] }
      }

      if @is_solved_by(change) {
        taken = Change { ..change, last_chapter: none }
        return held
      }
    }
  }

  panic("a break that long is always enough")
}
