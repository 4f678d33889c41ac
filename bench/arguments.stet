// Reads the command line of a benchmark that sorts one kind of input.

import samplesort { Limit }

// `input` names the keys to sort. `percent` is the most memory that the sort may add, as a
// percentage of the input's size.
pub data Arguments { count: Size, input: Text, limit: Limit, percent: Int? }

// Reads `COUNT INPUT [LIMIT [PERCENT]]`.
pub fn from_command_line() -> Arguments? {
  words = Env.args()
  [count, input, ..] = words else return none
  if words.size > 4 { return none }
  Arguments {
    count: try Size.of(try count.to_int()),
    input: "{input}",
    limit: if words.size > 2 {
      try Limit.of(try words[2].to_int())
    } else {
      samplesort.default_limit
    },
    percent: if words.size > 3 { some(try words[3].to_int()) } else { none },
  }
}
