// Cuts that tests of both the rules and the page use.
import ./cut { Cut, Fork }

pub fn left(position: Int, opening: Int) -> Cut { Cut { side: :left, position, opening } }

pub fn right(position: Int, opening: Int) -> Cut { Cut { side: :right, position, opening } }

// Two ways to solve Nunataks, whose par is 3.
pub const nunataks_in_two: List<Cut> = [
  Cut { side: :right, position: 216, slant: 11, opening: 24 },
  Cut {
    side: :left,
    position: 488,
    slant: 16,
    opening: 19,
    fork: Fork { spread: 19, opening: 28 },
  },
]

pub const nunataks_in_three: List<Cut> = [
  Cut { side: :right, position: 236, opening: 28 },
  Cut { side: :left, position: 510, opening: 32, fork: Fork { spread: 40, opening: 29 } },
  Cut { side: :right, position: 793, opening: 31 },
]
