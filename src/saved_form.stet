// A summary's JSON, and the reasons for refusing it.

part of summaries

// A week that starts at midnight is saved just as it was before there were day starts. Don't write
// this reader by hand, since an importer then can't tag or flatten a summary in its own JSON.
Summary is Json { omits_defaults = true }

// Reads a saved week. If a span is outside its day or doesn't end after it starts, the error gives
// the place of the first such span, and what it has to be.
pub fn Summary.from_json(source: [u8]) -> Summary fails json.Error {
  claim if json.decode<Summary>(source) returns saved {
    succeeds and result == saved
  } else {
    fails
  }

  json.decode<Summary>(source) catch error {
    check_spans(source)
    fail error
  }
}

// The day start may come after the spans, so it's read first, by itself.
data SavedDayStart is Json { day_start: ClockMinute = 0 }

// `json.decode` allows anything in a member that it skips, so that mustn't hide a bad span.
const as_lenient_as_decode = json.Options { allow_duplicates: true, keep_deeper_raw: true }

fn check_spans(source: [u8]) fails json.Error {
  day_start = json.decode<SavedDayStart>(source).day_start
  document = json.parse_with(source, as_lenient_as_decode)
  for group in document.at("groups").as_list() else json.no_items {
    for span in group.at("spans").as_list() else json.no_items {
      start = time_in_day(span.at("start"), day_start)
      end = time_in_day(span.at("end"), day_start)
      if end <= start { fail span.error("must end after it starts") }
    }
  }
}

fn time_in_day(time: json.Node, day_start: ClockMinute) -> Int fails json.Error {
  day_end = day_start + minutes_per_day

  // It's compared as it's written, since it may be too large for an Int, or so large it's quoted.
  if time.value() is :number(written) | :text(written) and json.Number.of(written) is some(number) {
    if number.compare(json.Number.from_int(day_start)) == -1
        or number.compare(json.Number.from_int(day_end)) == 1 {
      fail time.error("must be {day_start} to {day_end}")
    }
  }

  time.decode<Int>()
}

pub proof fn reads_back_from_json(summary: Summary) {
  claim Summary.from_json(json.encode(summary).bytes) == summary
}
