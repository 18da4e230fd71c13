// Nobody knows whether there's an odd perfect number, so this one has to end with open questions.
import ./starter { Entry, Subject }

pub const subject = Subject {
  title: "Whole numbers",
  about: "Here a number is one of 1, 2, 3, …, and a sum of two squares may use 0².",
  noun: "number",
  names: [
    "even",
    "odd",
    "prime",
    "squarefree",
    "a square",
    "a sum of two squares",
    "triangular",
    "perfect",
  ],
  in_table: [
    Entry("x.xx.x..", "2", "1² + 1²"),
    Entry(".xxx..x.", "3", "1 + 2"),
    Entry("x...xx..", "4", "2²"),
    Entry(".xxx.x..", "5", "1² + 2²"),
    Entry("x..x..xx", "6", "1 + 2 + 3"),
    Entry(".x..xx..", "9", "3²"),
  ],
  on_shelf: [
    Entry(".x.xxxx.", "1", "1², and 0² + 1²"),
    Entry("x..x.xx.", "10", "1² + 3², and 1 + 2 + 3 + 4"),
    Entry("x.....xx", "28", "1 + 2 + 4 + 7 + 14"),
    Entry("x...xxx.", "36", "6², and 1 + 2 + … + 8"),
    Entry(".x..xxx.", "1225", "35², and 1 + 2 + … + 49"),
    Entry(".x.x.xx.", "2701", "37 × 73, 10² + 51², and 1 + 2 + … + 73"),
  ],
}
