import ./samples { bin, result }

test "a die is untested until it has a result" { expect Die.untested([1]).bin() is none }

test "a hard fail between a contact failure and a pass stands, in any order of arrival" {
  history = [result(1, 1, 0, 8), result(2, 2, 0, 5), result(1, 3, 0, 1)]
  var die = Die.untested([1, 2])
  for index in each([0, 1, 2], [0, 2, 1], [1, 0, 2], [1, 2, 0], [2, 0, 1], [2, 1, 0]) {
    die.record(history[index])
  }

  expect die.bin() == bin(5) and die.results.size == 3
}
