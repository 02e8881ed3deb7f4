// Lets someone paint repeating weekly hours with drags or keys. It keeps the state and the rules,
// and leaves the drawing to its caller.

pub module

// A program that imports this package would inherit any panic, so each guard has to be proved.
must not panic
must terminate

import ./src/edits
import ./src/limits
import ./src/minutes
import ./src/painters
import ./src/runs
import ./src/spans
import ./src/summaries
import ./src/weeks

pub type ClockMinute = minutes.ClockMinute
pub type Minute = minutes.Minute
pub type DayMinute = minutes.DayMinute

pub type Day = weeks.Day
pub type CalendarTime = weeks.CalendarTime
pub type Cell = weeks.Cell
pub type SlotMinutes = weeks.SlotMinutes
pub type Week = weeks.Week

pub type Span = spans.Span
pub type Misfit = spans.Misfit
pub type Group = summaries.Group
pub type Summary = summaries.Summary
pub type SummaryError = summaries.SummaryError

pub type RunMinutes = runs.RunMinutes
pub type Paint = runs.Paint
pub type Paints = limits.Paints
pub type BlockedTime = limits.BlockedTime
pub type Slivers = limits.Slivers
pub type Rules = limits.Rules
pub type Violation = limits.Violation

pub type Painter = painters.Painter
pub type Stroke = painters.Stroke
pub type Key = painters.Key
pub type Action = edits.Action
pub type Block = edits.Block
pub type Preview = edits.Preview
