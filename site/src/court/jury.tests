expect Jury.at_dawn().merciful() == [:ysabeau]

test "affection has to outweigh hunger and grudge, and a tie isn't enough" {
  expect not Heart { hunger: 2, grudge: 3, affection: 5 }.is_merciful()
  expect Heart { hunger: 2, grudge: 3, affection: 6 }.is_merciful()
}

test "four votes banish her and five send her home" {
  var jury = Jury.at_dawn()
  jury.feel(:affection(:poor, 4))
  expect jury.merciful() == [:anseau, :mahaut, :guillot, :ysabeau]
  expect not jury.acquits()
  jury.feel(:grudge(:only(:berthe), -4))
  expect jury.votes_for_mercy() == 5 and jury.acquits()
}

test "a feeling stops at nothing and at its strongest" {
  var jury = Jury.at_dawn()
  jury.feel(:hunger(:everyone, -3))
  jury.feel(:grudge(:traders, 9))
  expect jury.heart(:odo) == Heart { hunger: 0, grudge: 12, affection: 1 }
}

test "the room's mood is its strongest feeling" {
  var jury = Jury.at_dawn()

  // At dawn, hunger comes to 20, grudge to 23 and affection to 28.
  expect jury.mood() == :affection
  jury.feel(:grudge(:poor, 2))
  jury.feel(:hunger(:everyone, 1))
  expect jury.mood() == :grudge  // Both now come to 29.
  jury.feel(:hunger(:only(:odo), 1))
  expect jury.mood() == :hunger
}
