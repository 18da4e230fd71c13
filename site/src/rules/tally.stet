// Counts all the statements that can be made of the properties, apart from the trivial ones.
import ./cells { Row }
import ./exploration { Exploration }
import ./logic { closure }
import ./properties { PropertySet }

pub data Tally { proved: Int = 0, refuted: Int = 0, unsettled: Int = 0 }

pub fn Tally.total(self) -> Int { @proved + @refuted + @unsettled }

// What isn't denied by any example that's known to have the premises, or none if there aren't any.
fn undenied(rows: [Row], premises: PropertySet) -> PropertySet? {
  var denied: PropertySet? = none
  for row in rows {
    if row.cells.has.includes(premises) {
      denied = row.cells.lacks.union(denied else row.cells.lacks)
    }
  }

  denied?.complement()
}

// How many conclusions come with having `forced`. None means that the premises are impossible, and
// then every conclusion holds, including that one.
fn count_conclusions(known: PropertySet, premises: PropertySet, forced: PropertySet?) -> Int {
  all = forced else return known.size() - premises.size() + 1
  all.within(known).size() - premises.size()
}

pub fn tally(exploration: Exploration) -> Tally {
  known = exploration.vocabulary.known()
  rows = exploration.rows()
  var counts = Tally {}
  for bits in 0..=Int(known.bits) {
    premises = PropertySet { bits: u16(bits) }
    if not known.includes(premises) { continue }
    proved = count_conclusions(known, premises, closure(exploration.theorems, premises))
    obeyed = count_conclusions(known, premises, undenied(rows, premises))
    counts.proved += proved
    counts.unsettled += obeyed - proved
    counts.refuted += count_conclusions(known, premises, none) - obeyed
  }

  counts
}
