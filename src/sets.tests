test subsets {
  [], []               => [[]]
  [7, 2, 5], []        => [[], [7], [2], [7, 2], [5], [7, 5], [2, 5], [7, 2, 5]]
  [7, 2, 5], [2]       => [[2], [7, 2], [2, 5], [7, 2, 5]]
  [7, 2, 5], [5, 7, 5] => [[7, 5], [7, 2, 5]]
}

test "a set's neighbors have a pipe added, dropped or swapped, and keep the order" {
  expect neighbors([7, 2, 5], []) == [[7], [2], [5]]
  expect neighbors([7, 2, 5], [7, 2, 5]) == [[2, 5], [7, 5], [7, 2]]
  expect neighbors([7, 2, 5, 1], [2, 1])
    == [[7, 2, 1], [1], [2, 5, 1], [2], [7, 1], [5, 1], [7, 2], [2, 5]]
}
