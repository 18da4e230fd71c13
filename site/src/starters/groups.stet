import ./starter { Entry, Subject }

pub const subject = Subject {
  title: "Finite groups",
  about: "Here a group is finite, and has more than one element.",
  noun: "group",
  names: [
    "cyclic", "abelian", "a p-group", "nilpotent", "supersolvable", "solvable", "metabelian",
    "simple", "perfect",
  ],
  in_table: [
    Entry("xxxxxxxx.", "C₂", "The cyclic group of order 2"),
    Entry("xx.xxxx..", "C₆", "The cyclic group of order 6"),
    Entry(".xxxxxx..", "C₂ × C₂", "The Klein four-group"),
    Entry("....xxx..", "S₃", "The symmetries of a triangle"),
    Entry("..xxxxx..", "Q₈", "The quaternion group"),
    Entry(".....xx..", "A₄", "Rotations of a tetrahedron"),
    Entry(".......xx", "A₅", "Rotations of an icosahedron"),
  ],
  on_shelf: [
    Entry("xxxxxxx..", "C₄", "The cyclic group of order 4"),
    Entry(".....x...", "S₄", "The rotations of a cube"),
    Entry("........x", "SL(2, 5)", "The binary icosahedral group"),
    Entry("..xxxx...", "C₂ ≀ C₂ ≀ C₂", "A Sylow 2-subgroup of S₈"),
  ],
}
