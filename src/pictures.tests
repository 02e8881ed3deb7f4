// Tests draw a week as a word for each day from Monday, with a letter for each slot's paint and a
// dot for an empty slot, as in "aa.. .bb. .... .... .... .... ....".

import ./minutes { ClockMinute }
import ./weeks { Day, Week }

pub fn week_of(picture: Str, day_start: ClockMinute = 0) -> Week {
  days = picture.words().list()
  var week = Week.empty(24 * 60 / days[0].size, day_start)
  for index, day in days {
    week.set_day(Day.all[index], day.char_list()
      .map(c => if c == '.' { none } else { some("{c}") }))
  }

  week
}

pub fn picture_of(week: Week) -> Text {
  Day.all.map(day => week.day(day).map(slot => copy (slot else ".")).join("")).join(" ")
}
