// A summary's own JSON. reasons.tests has what's said of a bad one, and nesting.tests has one
// that's inside other JSON.

import json
import weekpaint { Group, Span, Summary }
import ../src/pictures { picture_of, week_of }

test "a summary is saved as JSON" {
  picture = ".a.. .a.. .a.. .a.. .a.. .... ...."
  saved = `{"groups":[{"days":["monday","tuesday","wednesday","thursday","friday"],`
    + `"spans":[{"start":360,"end":720,"paint":"a"}]},{"days":["saturday","sunday"],"spans":[]}]}`
  expect json.encode(Summary.of(week_of(picture))) == saved
  expect picture_of(json.decode<Summary>(saved).expand(360)) == picture
  expect json.try_decode<Summary>(saved.replace("720", each("360", "0", "1441"))) is none
}

test "a paint of any name comes back from JSON" (paint: Text) {
  morning = Span { start: 6 * 60, end: 12 * 60, paint }
  summary = Summary { groups: [Group { days: [:sunday], spans: [morning] }] }
  saved = json.encode(Summary.of(summary.expand(360)))
  expect json.decode<Summary>(saved).expand(360) == summary.expand(360)
}

const overnight =
  `{"day_start":360,"groups":[{"days":["monday"],"spans":[{"start":1080,"end":1800,"paint":"a"}]},`
    + `{"days":["tuesday","wednesday","thursday","friday","saturday","sunday"],"spans":[]}]}`

test "a saved summary carries its day start" {
  week = week_of("..aa", day_start: 360)
  expect json.encode(Summary.of(week)) == overnight
  expect json.decode<Summary>(overnight).expand(360) == week
}

test "a saved day start has to be a time on the clock" {
  saved = overnight.replace("360", each("1440", "-30"))
  expect json.decode<Summary>(saved) fails json.Error { path: "day_start", .. }
}

test "a saved span has to be inside its grid day" {
  (time, outside) = each(("1080", "359"), ("1800", "1801"), (`"day_start":360,`, ""))
  expect json.try_decode<Summary>(overnight.replace(time, outside)) is none
}
