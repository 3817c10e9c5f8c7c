// Works out how far the story can have got by each of its days, without making anything tight.
import ./days { Day, OffCalendar }
import ./drawing { Work }
import ./forecast { Row, Spare }
import ./plan { Plan }

// A story day, and the most story work that can be due by it. That leaves her time for every
// special, however far off.
pub data Slot { day: Day, room: i128 }

// Returns the work that's left on the story's first so many pages.
fn work_on_story(plan: Plan, pages: Int) -> Work {
  next = plan.artist.progress.pages + 1
  if pages < next { return 0 }
  plan.artist.work_left_on(next) + (pages - next) * plan.artist.work_per_page()
}

// Returns a slot for each story day from `start` on, until one has room for this many pages.
pub fn list(plan: Plan, spare: Spare, start: Day, pages: Int) -> List<Slot> {
  needed = work_on_story(plan, pages)
  last_special = plan.schedule.specials.keys().max() else days.earliest
  var slots = List<Slot>(), room: i128 = 0, cursor: Int = min(start, plan.artist.progress.day)
  while cursor <= last_special or not (slots.last() is some(latest) and latest.room >= needed) {
    day = Day.of(cursor) else fail OffCalendar {}
    room += plan.artist.work_on(day - spare - 1) - forecast.special_work(plan, day)
    if day >= start and plan.schedule.is_story_day(day) {
      slots.push(Slot { day, room })
    } else if edit slots.last() is some(slot) {
      slot.room = min(slot.room, room)
    }

    cursor += 1
  }

  // What's due by one day is due by every later one.
  for i in reverse 1..slots.size { slots[i - 1].room = min(slots[i - 1].room, slots[i].room) }
  slots
}

// Returns how many of the slots come before this day.
pub fn before(slots: [Slot], day: Day) -> Size { slots.partition_point(slot => slot.day < day) }

// Returns by how many story days this story update has to be put off.
pub fn wait_of(slots: [Slot], plan: Plan, row: Row) -> Size {
  if row.ready is none { return 0 }

  work = work_on_story(plan, row.pages_out)
  max(slots.partition_point(slot => slot.room < work) - before(slots, row.update.day), 0)
}
