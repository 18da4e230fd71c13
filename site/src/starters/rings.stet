import ./starter { Entry, Subject }

pub const subject = Subject {
  title: "Commutative rings",
  about: "Here a ring is commutative, with 1 ≠ 0. A field counts as a Dedekind domain.",
  noun: "ring",
  names: [
    "a field", "Euclidean", "a PID", "a UFD", "Dedekind", "a domain", "Noetherian", "Artinian",
    "local",
  ],
  in_table: [
    Entry("xxxxxxxxx", "ℚ", "The rational numbers"),
    Entry(".xxxxxx..", "ℤ", "The integers"),
    Entry("...x.xx..", "ℤ[x]", "Polynomials over the integers"),
    Entry("......xxx", "ℤ/4", "The integers modulo 4"),
    Entry("......xx.", "ℤ/6", "The integers modulo 6"),
  ],
  on_shelf: [
    Entry("....xxx..", "ℤ[√−5]", "Where 6 factors in two ways"),
    Entry(".xxxxxx.x", "ℚ[[x]]", "Power series in one variable"),
    Entry("...x.xx.x", "ℚ[[x, y]]", "Power series in two variables"),
    Entry(".....xx.x", "ℚ[[x², x³]]", "The completed local ring of a cusp"),
    Entry("...x.x...", "ℚ[x₁, x₂, …]", "Polynomials in infinitely many variables"),
    Entry("...x.x..x", "ℚ[x₁, x₂, …]₀", "Those polynomials, localized at the origin"),
    Entry("..xxxxx..", "ℤ[(1 + √−19)/2]", "The integers of ℚ(√−19)"),
  ],
}
