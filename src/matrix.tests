fn relations_of(pairs: [(Int, Int)]) -> List<Relation> {
  pairs.map(((above, below)) => Relation { above, below })
}

fn relating(pairs: [(Int, Int)], above: Int, below: Int) -> List<Int>? {
  loop_from_relating(relations_of(pairs), Relation { above, below })
}

expect relating([], 1, 2) is none
expect relating([], 1, 1) == [1, 1]
expect relating([(1, 2)], 2, 1) == [2, 1, 2]
expect relating([(2, 3), (1, 2)], 3, 1) == [3, 1, 2, 3]

// A shortcut isn't a loop, and nor are two ways down to one context.
expect relating([(1, 2), (2, 3)], 1, 3) is none
expect relating([(1, 2), (1, 3), (2, 4)], 3, 4) is none

// The shortest loop is shown, whichever was recorded first.
expect relating([(1, 2), (2, 3), (3, 5), (1, 4), (4, 5)], 5, 1) == [5, 1, 4, 5]
expect relating([(1, 4), (4, 5), (1, 2), (2, 3), (3, 5)], 5, 1) == [5, 1, 4, 5]

test "the search is quick where there are countless ways down" {
  var pairs = List<(Int, Int)>()
  for context in 0..10_000 {
    pairs.extend([(context, context + 1), (context, context + 2)])
  }

  expect relating(pairs, 10_000, 0) is some(chain) and chain.size == 5002
}

fn merging(pairs: [(Int, Int)], kept: Int, absorbed: Int) -> List<Int>? {
  loop_from_merging(relations_of(pairs), kept, absorbed)
}

expect merging([], 1, 2) is none
expect merging([(1, 2)], 1, 2) == [1, 2]

// The chain runs downward, whichever of the two is kept.
expect merging([(1, 2), (2, 3)], 1, 3) == [1, 2, 3]
expect merging([(1, 2), (2, 3)], 3, 1) == [1, 2, 3]

// Two halves of one floor share what's above and below them.
expect merging([(1, 2), (1, 3), (2, 4), (3, 4)], 2, 3) is none

fn inserting(pairs: [(Int, Int)], uppers: [Int], lowers: [Int]) -> List<Int>? {
  loop_from_inserting(relations_of(pairs), Neighbors { uppers, lowers })
}

expect inserting([(1, 2)], uppers: [], lowers: [1, 2]) is none
expect inserting([(1, 2)], uppers: [1, 2], lowers: []) is none
expect inserting([(1, 2)], uppers: [1], lowers: [2]) is none
expect inserting([(1, 2)], uppers: [2], lowers: [1]) == [1, 2]
expect inserting([], uppers: [1, 2, 2], lowers: [3, 2, 2]) == [2]

// The shortest chain is shown, wherever its ends come in their lists.
expect inserting([(1, 2), (2, 3), (4, 5)], uppers: [3, 5], lowers: [1, 4]) == [4, 5]
expect inserting([(1, 2), (2, 3), (4, 5)], uppers: [5, 3], lowers: [4, 1]) == [4, 5]
expect inserting([(1, 2), (2, 3), (3, 4)], uppers: [4, 3], lowers: [1, 2]) == [2, 3]
