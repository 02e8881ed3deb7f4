import ./pictures { week_of }

const morning = Span { start: 6 * 60, end: 12 * 60, paint: "a" }

test "days that match are grouped, even if they're apart" {
  expect Summary.of(week_of(".a.. .a.. .abb .a.. .... .... .a..")).groups == [
    Group { days: [:monday, :tuesday, :thursday, :sunday], spans: [morning] },
    Group { days: [:wednesday], spans: [morning, Span { start: 720, end: 1440, paint: "b" }] },
    Group { days: [:friday, :saturday], spans: [] },
  ]
}
