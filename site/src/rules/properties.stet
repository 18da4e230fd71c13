// Properties, and sets of them. Their names are kept in the Exploration.

// The search for conjectures tries every set of properties, so each one more doubles its time.
pub const max_properties = 16

pub type Property = Int where 0 <= it < max_properties

// Bit p is set if property p is in the set.
pub data PropertySet { bits: u16 = 0 }

pub const no_properties = PropertySet {}

pub fn set_of(members: [Property]) -> PropertySet {
  claim every property in 0..max_properties { result.has(property) == members.has(property) }

  var set = no_properties
  for property in members { set = set.plus(property) }
  set
}

pub fn PropertySet.has(self, property: Property) -> Bool { @bits & (u16(1) << property) != 0 }
pub fn PropertySet.includes(self, part: PropertySet) -> Bool { @bits & part.bits == part.bits }
pub fn PropertySet.overlaps(self, other: PropertySet) -> Bool { @bits & other.bits != 0 }
pub fn PropertySet.is_empty(self) -> Bool { @bits == 0 }
pub fn PropertySet.size(self) -> Int { @bits.count_ones() }

pub fn PropertySet.plus(self, property: Property) -> PropertySet {
  PropertySet { bits: @bits | (u16(1) << property) }
}

pub fn PropertySet.minus(self, property: Property) -> PropertySet {
  PropertySet { bits: @bits & ~(u16(1) << property) }
}

pub fn PropertySet.within(self, other: PropertySet) -> PropertySet {
  PropertySet { bits: @bits & other.bits }
}

pub fn PropertySet.union(self, other: PropertySet) -> PropertySet {
  PropertySet { bits: @bits | other.bits }
}

pub fn PropertySet.complement(self) -> PropertySet { PropertySet { bits: ~@bits } }

pub fn PropertySet.members(self) -> List<Property> {
  claim every property in 0..max_properties { result.has(property) == @has(property) }
  claim result.size <= max_properties

  var members = List<Property>()
  for property in 0..max_properties {
    if @has(property) { members.push(property) }
  }

  members
}

// Every other claim is worded in terms of these operations, so this one says what they mean.
pub proof fn sets_behave_as_sets(set: PropertySet, part: PropertySet, p: Property, q: Property) {
  claim not no_properties.has(p)
  claim set.plus(p).has(q) == (q == p or set.has(q))
  claim set.minus(p).has(q) == (q != p and set.has(q))
  claim set.within(part).has(q) == (set.has(q) and part.has(q))
  claim set.union(part).has(q) == (set.has(q) or part.has(q))
  claim set.complement().has(q) == not set.has(q)
  claim set.includes(part) == (every r in 0..max_properties { set.has(r) or not part.has(r) })
  claim set.overlaps(part) == (any r in 0..max_properties { set.has(r) and part.has(r) })
}

expect set_of([15, 0, 3, 3]).members() == [0, 3, 15]
expect set_of([15, 0, 3, 3]).size() == 3
