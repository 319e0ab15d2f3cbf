const banished = Trial.numbered(93_002)
const saved = Trial.numbered(93_022)
const condemned = Trial.numbered(63_022)

fn stepping_through(trials: [Trial]) -> Chain {
  var chain = Chain()
  for trial in trials {
    chain.intend(:step(trial))
    chain.reach(trial)
  }

  chain
}

test "only a step that was chosen has a way back, whichever way its verdict turns" {
  var chain = Chain()
  (from, to) = each((banished, saved), (saved, banished))
  chain.reach(from)
  is_chosen = each(true, false)
  if is_chosen { chain.intend(:step(to)) }
  expect chain.way_back() is none
  chain.reach(to)
  expect chain.way_back() == if is_chosen { some(from) } else { none }
}

test "a step to the story before is no undo, and the move that was chosen last decides" {
  var chain = stepping_through([banished, saved])
  chain.intend(:undo)
  chain.reach(saved)
  chain.intend(:step(banished))
  chain.reach(banished)
  expect chain.earlier == [banished, saved]

  chain.intend(:step(saved))
  chain.intend(:undo)
  chain.reach(saved)
  expect chain.earlier == [banished]
}

test "any other story ends the chain, even the one before" {
  var chain = stepping_through([banished, saved, condemned])
  chain.reach(condemned)
  expect chain.earlier == [banished, saved]
  chain.reach(saved)
  expect chain.earlier == []
}

test "a move is forgotten once another story has opened on the way" {
  var chain = stepping_through([banished, saved, condemned])
  chain.intend(each(Move.undo, Move.step(saved)))
  chain.reach(banished)
  chain.reach(saved)
  expect chain.earlier == []
}

test "a chain through every trial can be undone to its start" {
  var chain = stepping_through(List.filled_by(100_000, number => Trial.numbered(number)))
  for number in reverse 0..99_999 {
    expect chain.way_back() == Trial.numbered(number)
    chain.intend(:undo)
    chain.reach(Trial.numbered(number))
  }

  expect chain.way_back() is none
}

expect undo_label(banished, saved) == "Back to the sad ending"
expect undo_label(saved, condemned) == "Undo"
expect undo_label(banished, condemned) == "Undo"
expect undo_label(Trial.numbered(10), Trial.numbered(20)) == "Undo"
