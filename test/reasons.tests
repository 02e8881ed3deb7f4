// What someone is told about a saved week that can't be read.

import json
import weekpaint { Summary }

fn reason(saved: Str) -> Text {
  _ = json.decode<Summary>(saved) catch error { return "{error}" }
  "none"
}

// Saves warm spans on Monday, from times such as "360 480, 600 720". The day start comes last.
fn monday(times: Str, day_start: Int) -> Text {
  spans = times.split_text(", ").map(pair => {
    (start, end) = pair.cut(' ')
    "\{\"start\":{start},\"end\":{end else panic("a span has no end")},\"paint\":\"warm\"}"
  })

  last = if day_start == 0 { "" } else { ",\"day_start\":{day_start}" }
  "\{\"groups\":[\{\"days\":[\"monday\"],\"spans\":[{spans.join(",")}]}]{last}}"
}

fn reason_for(times: Str, day_start: Int) -> Text { reason(monday(times, day_start)) }

test reason_for {
  "360 480, 600 3000", 0   => `"groups[0].spans[1].end": must be 0 to 1440`
  "360 480, 600 3000", 360 => `"groups[0].spans[1].end": must be 360 to 1800`
  "1380 1441, 600 3000", 0 => `"groups[0].spans[0].end": must be 0 to 1440`
  "-30 3000", 0            => `"groups[0].spans[0].start": must be 0 to 1440`
  "1320 360", 0            => `"groups[0].spans[0]": must end after it starts`
  "600 600", 0             => `"groups[0].spans[0]": must end after it starts`
}
