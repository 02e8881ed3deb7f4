// A summary's JSON. A broken `where` is only reported of the whole summary, so the reader is
// written by hand, to give the place of a span that's outside its day.

part of summaries

// A summary's fields, before its spans are compared with its day start.
data SavedForm { day_start: ClockMinute = 0, groups: List<Group> }

// A week that starts at midnight is saved just as it was before there were day starts.
SavedForm is Json { omits_defaults = true }

pub Summary is Json {
  fn put_to(self, edit out: json.Out, depth: format.Levels) {
    SavedForm { day_start: @day_start, groups: @groups }.put_to(edit out, depth)
  }

  fn get_from<I: Reader of json.In>(edit input: I, _: format.Levels) -> Summary? {
    input.own<Summary>((edit own) => read_summary(edit own))
  }
}

fn read_summary(edit input: json.In) -> Summary? {
  // The day start may come after the spans, so none can be judged until all of it has been read.
  beginning = copy input
  SavedForm { day_start, groups } = try json.get<SavedForm>(edit input)
  day_end = day_start + minutes_per_day
  for group_at, group in groups {
    span_at = group.spans.find_where(span => not span.is_in_day(day_start)) else continue
    time = if day_start <= group.spans[span_at].start <= day_end { "end" } else { "start" }

    // An error has the path of the value that was being read, so go back and fail on that one.
    input = beginning
    _ = try enter_list(edit input, "groups", group_at)
    _ = try enter_list(edit input, "spans", span_at)
    _ = try enter_member(edit input, time)
    _ = input.within(day_start, day_end)
    return none
  }

  Summary { day_start, groups }
}

// Moves into the object that's next, up to an item of one of its lists.
fn enter_list(edit input: json.In, name: Str, position: Size) -> Bool? {
  _ = try enter_member(edit input, name)
  _ = try input.begin_list()
  for earlier in 0..position {
    _ = try input.more_items(earlier)
    _ = try input.skip()
  }

  input.more_items(position)
}

// A reader borrows the names that it looks for, so they have to outlive it.
const path_names = format.Names { all: ["groups", "spans", "start", "end"] }

// Moves into the object that's next, up to the value of one of its members.
fn enter_member(edit input: json.In, name: Str) -> Bool? {
  _ = try input.begin_record()
  for turn in 0..input.most() {
    found = try input.member(path_names, 0, turn)
    if found == path_names.index_of(name) { return true }
    _ = try input.skip()
  }

  none
}

// Reads a saved week. If a span is outside its day or doesn't end after it starts, the error gives
// the place of the first such span, and what it has to be.
pub fn Summary.from_json(source: [u8]) -> Summary fails json.Error {
  claim if json.decode<Summary>(source) returns saved {
    succeeds and result == saved
  } else {
    fails
  }

  json.decode<Summary>(source) catch error {
    check_spans(source)
    fail error
  }
}

// The day start may come after the spans, so it's read first, by itself.
data SavedDayStart is Json { day_start: ClockMinute = 0 }

// `json.decode` allows anything in a member that it skips, so that mustn't hide a bad span.
const as_lenient_as_decode = json.Options { allow_duplicates: true, keep_deeper_raw: true }

fn check_spans(source: [u8]) fails json.Error {
  day_start = json.decode<SavedDayStart>(source).day_start
  document = json.parse_with(source, as_lenient_as_decode)
  for group in document.at("groups").as_list() else json.no_items {
    for span in group.at("spans").as_list() else json.no_items {
      start = time_in_day(span.at("start"), day_start)
      end = time_in_day(span.at("end"), day_start)
      if end <= start { fail span.error("must end after it starts") }
    }
  }
}

fn time_in_day(time: json.Node, day_start: ClockMinute) -> Int fails json.Error {
  day_end = day_start + minutes_per_day

  // It's compared as it's written, since it may be too large for an Int, or so large it's quoted.
  if time.value() is :number(written) | :text(written) and json.Number.of(written) is some(number) {
    if number.compare(json.Number.from_int(day_start)) == -1
        or number.compare(json.Number.from_int(day_end)) == 1 {
      fail time.error("must be {day_start} to {day_end}")
    }
  }

  time.decode<Int>()
}

// This can only be proved while Stet writes the reader. So can an importer's own claims about its
// files, and only then can it tag or flatten a summary.
pub proof fn reads_back_from_json(summary: Summary) {
  claim Summary.from_json(json.encode(summary).bytes) == summary
}
