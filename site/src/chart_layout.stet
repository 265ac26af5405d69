// Places the cards of a family chart. Each generation has a column, everyone without children has
// a row, and a parent sits midway between their first child and their last.

// `generations` lists a tree with each person followed by their descendants. This returns each
// person's row, counted from 0.
pub fn rows(generations: [Int]) -> List<F64> {
  var placed = List.filled(generations.size, 0.0), next_row = 0.0
  for at in 0..generations.size {
    if last_child(generations, at) is none {
      placed[at] = next_row
      next_row += 1.0
    }
  }

  for at in reverse 0..generations.size {
    if last_child(generations, at) is some(last) {
      placed[at] = (placed[at + 1] + placed[last]) / 2.0
    }
  }

  placed
}

fn last_child(generations: [Int], parent: Int) -> Int? {
  var last: Int? = none
  for at in parent + 1..generations.size {
    if generations[at] <= generations[parent] { break }
    if generations[at] == generations[parent] + 1 { last = at }
  }

  last
}

expect rows([0]) == [0.0]
expect rows([0, 1, 2, 2, 1, 2]) == [1.25, 0.5, 0.0, 1.0, 2.0, 2.0]

test "no two cards in a column overlap" (steps: List<u8>) {
  var generations: List<Int> = [0]
  for at, step in steps { generations.push(1 + step % (generations[at] + 1)) }

  placed = rows(generations)
  for upper in 0..generations.size {
    for lower in upper + 1..generations.size {
      if generations[upper] == generations[lower] { expect placed[lower] - placed[upper] >= 1.0 }
    }
  }
}
