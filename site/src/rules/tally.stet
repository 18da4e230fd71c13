// Counts all the statements that can be made of the properties, apart from the trivial ones.
import ./exploration { Exploration }
import ./logic { closure }
import ./properties { PropertySet }

pub data Tally { proved: Int = 0, refuted: Int = 0, unsettled: Int = 0 }

pub fn Tally.total(self) -> Int { @proved + @refuted + @unsettled }

// What all the examples that have the premises have in common, or none if there aren't any.
fn shared(exploration: Exploration, premises: PropertySet) -> PropertySet? {
  var common: PropertySet? = none
  for example in exploration.examples {
    if example.properties.includes(premises) {
      common = example.properties.within(common else example.properties)
    }
  }

  common
}

// How many conclusions come with having `forced`. None means that the premises are impossible, and
// then every conclusion holds, including that one.
fn count_conclusions(known: PropertySet, premises: PropertySet, forced: PropertySet?) -> Int {
  all = forced else return known.size() - premises.size() + 1
  all.within(known).size() - premises.size()
}

pub fn tally(exploration: Exploration) -> Tally {
  known = exploration.vocabulary.known()
  var counts = Tally {}
  for bits in 0..=Int(known.bits) {
    premises = PropertySet { bits: u16(bits) }
    if not known.includes(premises) { continue }
    proved = count_conclusions(known, premises, closure(exploration.accepted, premises))
    obeyed = count_conclusions(known, premises, shared(exploration, premises))
    counts.proved += proved
    counts.unsettled += obeyed - proved
    counts.refuted += count_conclusions(known, premises, none) - obeyed
  }

  counts
}
