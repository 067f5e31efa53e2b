// The line as it runs when there are no notices. All of it is for every rider to see, so the page
// is sent these records just as they're saved.
import json { Json }

pub type PierId = Int

pub type PierName = Text
  where not it.is_blank() and it.char_count() <= 40, "Enter a name of up to 40 characters."

// A pier's place on the line is how many minutes a boat takes to reach it from the start.
pub type Mark = Int where 0 <= it <= 300, "Enter a number of minutes from 0 to 300."

pub data Pier { key id: PierId, name: PierName, mark: Mark }

pub Pier is Json

pub type WalkMinutes = Int where 1 <= it <= 60, "Enter a number of minutes from 1 to 60."

// It can be walked either way.
pub data Footpath { from: PierId, to: PierId, minutes: WalkMinutes }

pub Footpath is Json

// The piers are in the order of their marks.
pub data Line { piers: List<Pier> = [], footpaths: List<Footpath> = [] }

pub fn Line.pier(self, id: PierId) -> read Pier? { @piers.first_where(pier => pier.id == id) }

pub fn Line.name_of(self, id: PierId) -> Text { @pier(id)?.name else "A former pier" }
