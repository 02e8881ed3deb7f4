// Turns one grid day's slots into spans of minutes, and back.

import json { Json }
import ./minutes { ClockMinute, DayMinute, clock_time, minutes_per_day }
import ./weeks { SlotMinutes }

// Paint from `start` up to `end`, within one grid day. They count from midnight and not from the
// day start, so a reader that ignores the day start can't take them for other hours.
pub data Span is Json { start: DayMinute, end: DayMinute, paint: Text }
  where start < end, "must end after it starts"

pub Span is Shown {
  fn text(self) -> Text {
    start = clock_time(@start % minutes_per_day)
    end = clock_time(if @end > minutes_per_day { @end - minutes_per_day } else { @end })
    "{start}-{end} {@paint}{if @start >= minutes_per_day { " (next day)" } else { "" }}"
  }
}

pub fn Span.is_in_day(self, day_start: ClockMinute) -> Bool {
  day_start <= @start and @end <= day_start + minutes_per_day
}

// Lists the day's stretches of paint in order, each as long as it can be.
pub fn from_slots(slots: [Text?], slot_minutes: SlotMinutes, day_start: ClockMinute) -> List<Span> {
  require slots.size * slot_minutes <= minutes_per_day, day_start % slot_minutes == 0
  claim describes(result, slots, slot_minutes, day_start)
  claim every span in result { span.is_in_day(day_start) }
  claim is_compact(result)

  var spans = List<Span>(), first = 0
  while first < slots.size {
    invariant if spans.last() is some(last) {
      last.end <= day_start + first * slot_minutes
        and (last.end < day_start + first * slot_minutes
          or first == slots.size
          or slots[first] != last.paint)
    }

    decreases slots.size - first

    end = end_of_stretch(slots, first)
    if slots[first] is some(paint) {
      spans.push(Span {
        start: day_start + first * slot_minutes,
        end: day_start + end * slot_minutes,
        paint,
      })
    }

    first = end
  }

  spans
}

fn end_of_stretch(slots: [Text?], first: Size) -> Size {
  require first < slots.size
  claim first < result <= slots.size
  claim every slot in first..result { slots[slot] == slots[first] }
  claim result == slots.size or slots[result] != slots[first]

  for slot in first + 1..slots.size {
    if slots[slot] != slots[first] { return slot }
  }

  slots.size
}

// Why a span can't be put on a day's slots. Rounding it, or choosing between two paints, would
// silently change someone's hours.
pub type Misfit = between_slots(Span) | overlaps_other_paint(Span)

// The spans may come in any order, and those of one paint may overlap.
pub fn to_slots(spans: [Span], slot_minutes: SlotMinutes, day_start: ClockMinute) -> List<Text?>
    fails Misfit {
  require day_start % slot_minutes == 0, spans.all(span => span.is_in_day(day_start))
  claim if succeeds { result.size == minutes_per_day / slot_minutes }
  claim if succeeds { describes(spans, result, slot_minutes, day_start) }
  claim fails == not fit_together(spans, slot_minutes, day_start)
  claim if fails Misfit(misfit) { misfit.is_true_of(spans, slot_minutes) }

  var slots = List<Text?>.filled(minutes_per_day / slot_minutes, none)
  for at, span in spans {
    // A later span never undoes an earlier one, since it can only overlap the same paint.
    invariant describes(spans[..at], slots, slot_minutes, day_start)

    if span.start % slot_minutes != 0 or span.end % slot_minutes != 0 { fail :between_slots(span) }

    first = (span.start - day_start) / slot_minutes
    end = (span.end - day_start) / slot_minutes
    for slot in first..end {
      if slots[slot] is some(paint) and paint != span.paint { fail :overlaps_other_paint(span) }
    }

    spec before = slots
    for slot in first..end { slots[slot] = span.paint }

    // An importer may have to find this proof again, and this step makes that quick.
    prove every slot in 0..slots.size { before[slot] is none or slots[slot] == before[slot] }
  }

  slots
}

pub spec fn covers(
  span: Span,
  slot: Int,
  slot_minutes: SlotMinutes,
  day_start: ClockMinute,
) -> Bool {
  (span.start - day_start) / slot_minutes <= slot < (span.end - day_start) / slot_minutes
}

pub spec fn is_whole_slots(span: Span, slot_minutes: SlotMinutes) -> Bool {
  span.start % slot_minutes == 0 and span.end % slot_minutes == 0
}

pub spec fn is_true_of(
  span: Span,
  slots: [Text?],
  slot_minutes: SlotMinutes,
  day_start: ClockMinute,
) -> Bool {
  is_whole_slots(span, slot_minutes) and every slot in 0..slots.size {
    if covers(span, slot, slot_minutes, day_start) {
      slots[slot] is some(paint) and paint == span.paint
    }
  }
}

// The spans cover exactly the painted slots, each with its own paint.
pub spec fn describes(
  spans: [Span],
  slots: [Text?],
  slot_minutes: SlotMinutes,
  day_start: ClockMinute,
) -> Bool {
  (every span in spans { is_true_of(span, slots, slot_minutes, day_start) })
    and every slot in 0..slots.size {
      slots[slot] is none or any span in spans { covers(span, slot, slot_minutes, day_start) }
    }
}

// The spans are in order, and no two of them could be one.
pub spec fn is_compact(spans: [Span]) -> Bool {
  every at in 1..spans.size {
    (earlier, later) = (spans[at - 1], spans[at])
    earlier.end < later.start or (earlier.end == later.start and earlier.paint != later.paint)
  }
}

pub spec fn fit_together(spans: [Span], slot_minutes: SlotMinutes, day_start: ClockMinute) -> Bool {
  (every span in spans { is_whole_slots(span, slot_minutes) }) and every a in spans {
    every b in spans {
      every slot in 0..minutes_per_day / slot_minutes {
        if covers(a, slot, slot_minutes, day_start) and covers(b, slot, slot_minutes, day_start) {
          a.paint == b.paint
        }
      }
    }
  }
}

// The span that's named is one of these, and has the fault that it's said to.
pub spec fn Misfit.is_true_of(self, spans: [Span], slot_minutes: SlotMinutes) -> Bool {
  match self {
    :between_slots(span) => spans.has(span) and not is_whole_slots(span, slot_minutes)
    :overlaps_other_paint(span) => spans.has(span) and any other in spans {
      other.paint != span.paint and other.start < span.end and span.start < other.end
    }
  }
}

// A span of whole slots has a minute exactly when it covers that minute's slot.
pub proof fn covers_by_the_minute(
  span: Span,
  minute: Int,
  slot_minutes: SlotMinutes,
  day_start: ClockMinute,
) {
  require is_whole_slots(span, slot_minutes) and day_start % slot_minutes == 0
  require span.is_in_day(day_start) and minute >= day_start
  claim covers(span, (minute - day_start) / slot_minutes, slot_minutes, day_start)
    == (span.start <= minute < span.end)

  prove (span.start - day_start) / slot_minutes * slot_minutes == span.start - day_start
  prove (span.end - day_start) / slot_minutes * slot_minutes == span.end - day_start
}

pub proof fn describes_one_day(
  spans: [Span],
  a: [Text?],
  b: [Text?],
  slot_minutes: SlotMinutes,
  day_start: ClockMinute,
) {
  require a.size == b.size
  require describes(spans, a, slot_minutes, day_start), describes(spans, b, slot_minutes, day_start)
  claim a == b
}
