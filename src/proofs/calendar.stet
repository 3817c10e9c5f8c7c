// Lemmas about story days, and about the story's dates in a calendar.
part of calendar

proof fn no_story_day_before_launch(schedule: Schedule, day: Int) {
  require day <= schedule.routines[0].start
  decreases day - days.earliest
  claim schedule.story_days_before(day) == 0

  prove every i in 0..schedule.routines.size {
    schedule.routines[0].start <= schedule.routines[i].start
  }

  if day > days.earliest { no_story_day_before_launch(schedule, day - 1) }
}
