// Lets someone paint repeating weekly hours with drags or keys. It keeps the state and the rules,
// and leaves the drawing to its caller.

pub module

import ./src/weeks

pub type Day = weeks.Day
pub type Cell = weeks.Cell
pub type SlotMinutes = weeks.SlotMinutes
pub type Week = weeks.Week
