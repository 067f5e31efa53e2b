// The line as it runs when there are no notices. All of it is for every rider to see, so the page
// is sent these records just as they're saved.
import json { Json }
import ./clock { ClockTime, Weekdays }

pub type PierId = Int

pub type PierName = Text
  where not it.is_blank() and it.char_count() <= 40, "Enter a name of up to 40 characters."

// A pier's place on the line is how many minutes a boat takes to reach it from the start. It can be
// negative, so that the line can grow at that end without moving every other pier.
pub type Mark = Int where -300 <= it <= 300, "Enter a number of minutes from -300 to 300."

pub data Pier { key id: PierId, name: PierName, mark: Mark }

pub Pier is Json

pub type WalkMinutes = Int where 1 <= it <= 60, "Enter a number of minutes from 1 to 60."

// It can be walked either way.
pub data Footpath { from: PierId, to: PierId, minutes: WalkMinutes }

pub Footpath is Json

// Returns none if it doesn't touch this pier.
pub fn Footpath.other_end(self, pier: PierId) -> PierId? {
  if pier == @from { @to } else if pier == @to { @from } else { none }
}

// An outbound boat goes from the lowest mark to the highest.
pub type Direction = outbound | inbound

pub type BoatNumber = Int

// One run along the whole line. `departs` is when it leaves the first pier on its way.
pub data Boat { key number: BoatNumber, direction: Direction, departs: ClockTime, days: Weekdays }

pub Boat is Json

// The piers are in the order of their marks, and the boats in the order that they set out.
pub data Line { piers: List<Pier> = [], footpaths: List<Footpath> = [], boats: List<Boat> = [] }

pub fn Line.pier(self, id: PierId) -> read Pier? { @piers.first_where(pier => pier.id == id) }

pub fn Line.name_of(self, id: PierId) -> Text { @pier(id)?.name else "A former pier" }

// The name of the last pier in that direction.
pub fn Line.terminus(self, direction: Direction) -> Text {
  last = if direction is :outbound { @piers.last() } else { @piers.first() }
  last?.name else "the end of the line"
}

// What the sign on a boat's bow would say.
pub fn Line.heading(self, direction: Direction) -> Text { "To {@terminus(direction)}" }
