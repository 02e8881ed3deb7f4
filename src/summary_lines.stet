// Puts a summary into words for people.

part of summaries

// Writes a line for each group that has days and paint, such as "Mon-Wed, Fri: 09:00-17:00 open".
pub fn Summary.lines(self) -> List<Text> {
  @groups.filter(group => not group.days.is_empty() and not group.spans.is_empty()).map(group => {
    "{day_ranges(group.days)}: {group.spans.map(span => "{span}").join(", ")}"
  })
}

fn day_ranges(days: [Day]) -> Text {
  stretches = Day.all.split_where(day => not days.has(day))
  stretches
    .filter_map(stretch => {
      first = try stretch.first()
      last = try stretch.last()
      if first == last { "{first.short_name}" } else { "{first.short_name}-{last.short_name}" }
    })
    .join(", ")
}
