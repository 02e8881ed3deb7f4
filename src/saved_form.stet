// A summary's JSON. A broken `where` is only reported of the whole summary, so the reader is
// written by hand, to give the place of a span that's outside its day.

part of summaries

// A summary's fields, before its spans are compared with its day start.
data SavedForm { day_start: ClockMinute = 0, groups: List<Group> }

// A week that starts at midnight is saved just as it was before there were day starts.
SavedForm is Json { omits_defaults = true }

pub Summary is Json {
  fn put_to(self, edit out: json.Out, depth: format.Levels) {
    SavedForm { day_start: @day_start, groups: @groups }.put_to(edit out, depth)
  }

  fn get_from<I: Reader of json.In>(edit input: I, _: format.Levels) -> Summary? {
    input.own<Summary>((edit own) => read_summary(edit own))
  }
}

fn read_summary(edit input: json.In) -> Summary? {
  // The day start may come after the spans, so none can be judged until all of it has been read.
  beginning = copy input
  SavedForm { day_start, groups } = try json.get<SavedForm>(edit input)
  day_end = day_start + minutes_per_day
  for group_at, group in groups {
    span_at = group.spans.find_where(span => not span.is_in_day(day_start)) else continue
    time = if day_start <= group.spans[span_at].start <= day_end { "end" } else { "start" }

    // An error has the path of the value that was being read, so go back and fail on that one.
    input = beginning
    _ = try enter_list(edit input, "groups", group_at)
    _ = try enter_list(edit input, "spans", span_at)
    _ = try enter_member(edit input, time)
    _ = input.within(day_start, day_end)
    return none
  }

  Summary { day_start, groups }
}

// Moves into the object that's next, up to an item of one of its lists.
fn enter_list(edit input: json.In, name: Str, position: Size) -> Bool? {
  _ = try enter_member(edit input, name)
  _ = try input.begin_list()
  for earlier in 0..position {
    _ = try input.more_items(earlier)
    _ = try input.skip()
  }

  input.more_items(position)
}

// A reader borrows the names that it looks for, so they have to outlive it.
const path_names = format.Names { all: ["groups", "spans", "start", "end"] }

// Moves into the object that's next, up to the value of one of its members.
fn enter_member(edit input: json.In, name: Str) -> Bool? {
  _ = try input.begin_record()
  for turn in 0..input.most() {
    found = try input.member(path_names, 0, turn)
    if found == path_names.index_of(name) { return true }
    _ = try input.skip()
  }

  none
}
