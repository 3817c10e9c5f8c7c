// Works out how far the story can have got by each of its days, without making anything tight.
import ./calendar
import ./days { Day, OffCalendar, Span }
import ./drawing { Work }
import ./forecast { Row, Spare }
import ./plan { Plan }

// A story day, and the most story work that can be due by it. That leaves her time for every
// special, however far off.
data Slot { day: Day, room: i128 }

pub type Slots {
  pub readonly plan: Plan,
  pub readonly spare: Spare,
  pub readonly start: Day,
  list: List<Slot>,
}
  claim every i, slot in @list { @plan.schedule.delays(@start, slot.day, i) }
  claim every slot in @list { has_no_more_room(@plan, @spare, slot) }

// The work that she can have done for this day, with the days to spare, less the specials due by
// it.
pub spec fn room_on(plan: Plan, spare: Spare, day: Int) -> Int {
  plan.artist.work_before(day - spare) - forecast.specials_by(plan, day)
}

spec fn has_no_more_room(plan: Plan, spare: Spare, slot: Slot) -> Bool {
  any day: Day { day >= slot.day and room_on(plan, spare, day) <= slot.room }
}

// Whether this update has work left, and a shorter delay leaves it due by a day with no room for
// it.
pub spec fn has_to_wait(plan: Plan, spare: Spare, row: Row, delay: Int) -> Bool {
  row.ready is not none and any day: Day {
    plan.schedule.story_days_before(day + 1)
        >= plan.schedule.story_days_before(row.update.day) + delay
      and room_on(plan, spare, day) < forecast.story_work(plan, row.pages_out)
  }
}

// Makes a slot for each story day from `start` on, until one has room for this many pages.
pub fn Slots.new(plan: Plan, spare: Spare, start: Day, pages: Int) -> Slots {
  claim if succeeds {
    identical(result.plan, plan) and result.spare == spare and result.start == start
  }

  needed = forecast.work_on_story(plan, pages)
  last_special = plan.schedule.specials.keys().max() else days.earliest
  var list = List<Slot>(), room: i128 = 0, cursor: Int = min(start, plan.artist.progress.day)
  while cursor <= last_special or not (list.last() is some(latest) and latest.room >= needed) {
    invariant room == room_on(plan, spare, cursor - 1)
    invariant plan.schedule.story_days_before(max(cursor, start))
      == plan.schedule.story_days_before(start) + list.size

    day = Day.of(cursor) else fail OffCalendar {}
    room += plan.artist.work_on(day - spare - 1) - forecast.special_work(plan, day)
    prove room == room_on(plan, spare, day)
    if day >= start and plan.schedule.is_story_day(day) {
      list.push(Slot { day, room })
    } else if edit list.last() is some(slot) {
      slot.room = min(slot.room, room)
    }

    cursor += 1
  }

  // What's due by one day is due by every later one.
  for i in reverse 1..list.size {
    proof calendar.story_days_only_grow(plan.schedule, list[i].day, list[i - 1].day)
    list[i - 1].room = min(list[i - 1].room, list[i].room)
  }

  Slots { plan, spare, start, list }
}

fn Slots.count_before(self, day: Day) -> Size {
  proved require day >= @start
  claim if result < @list.size {
    @plan.schedule.story_days_before(day) == @plan.schedule.story_days_before(@start) + result
  }

  count = @list.partition_point(slot => slot.day < day)
  if count < @list.size {
    proof calendar.story_days_only_grow(@plan.schedule, day, @list[count].day)
    proof calendar.story_days_only_grow(
      @plan.schedule,
      if count == 0 { @start } else { @list[count - 1].day + 1 },
      day,
    )
  }

  count
}

// Returns by how many story days this story update has to be put off.
pub fn Slots.wait_of(self, row: Row) -> Size {
  proved require row.update.day >= @start
  claim result == 0 or has_to_wait(@plan, @spare, row, result)

  if row.ready is none { return 0 }

  work = forecast.work_on_story(@plan, row.pages_out)
  too_small = @list.partition_point(slot => slot.room < work)
  wait = too_small - @count_before(row.update.day)
  if wait <= 0 { return 0 }

  spec slot = @list[too_small - 1]
  prove every day: Day {
    if day >= slot.day and room_on(@plan, @spare, day) <= slot.room {
      has_to_wait(@plan, @spare, row, wait)
    }
  } by {
    calendar.story_days_only_grow(@plan.schedule, slot.day + 1, day + 1)
  }

  wait
}

// Returns the days from this one to the last of so many story days.
pub fn Slots.span_of(self, first: Day, count: Size) -> Span {
  proved require first >= @start and count > 0
  claim result.first == first and @plan.schedule.is_story_day(result.last)
  claim @plan.schedule.story_days_in(result) == count

  Span { first, last: @list[@count_before(first) + count - 1].day }
}
