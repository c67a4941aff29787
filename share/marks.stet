// Keeps track of which orders act on each one, during a pass through the book.

// Notes that `by` acts on each of the targets.
pub fn mark(edit marks: Map<Int, List<Int>>, targets: [Int], by: Int) {
  claim every number: Int {
    marks.has(number) == ((old marks).has(number) or targets.has(number))
  }

  claim every number: Int {
    every other: Int {
      is_marked(marks, number, other)
        == (is_marked(old marks, number, other) or (other == by and targets.has(number)))
    }
  }

  for target in targets { marks.get_or_insert(target, []).push(by) }
}

pub spec fn is_marked(marks: Map<Int, List<Int>>, number: Int, by: Int) -> Bool {
  marks.get(number) is some(numbers) and numbers.has(by)
}
