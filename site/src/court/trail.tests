const banished = Trial.numbered(93_002)
const saved = Trial.numbered(93_022)
const condemned = Trial.numbered(63_022)

fn stepping_through(trials: [Trial]) -> Trail {
  var trail = Trail()
  for trial in trials {
    trail.intend(:step(trial))
    trail.reach(trial)
  }

  trail
}

test "only a step that was chosen has a way back, whichever way its verdict turns" {
  var trail = Trail()
  (from, to) = each((banished, saved), (saved, banished))
  trail.reach(from)
  is_chosen = each(true, false)
  if is_chosen { trail.intend(:step(to)) }
  expect trail.way_back() is none
  trail.reach(to)
  expect trail.way_back() == if is_chosen { some(from) } else { none }
}

test "a step to the story before is no undo, and the move that was chosen last decides" {
  var trail = stepping_through([banished, saved])
  trail.intend(:undo)
  trail.reach(saved)
  trail.intend(:step(banished))
  trail.reach(banished)
  expect trail.earlier == [banished, saved]

  trail.intend(:step(saved))
  trail.intend(:undo)
  trail.reach(saved)
  expect trail.earlier == [banished]
}

test "any other story ends the chain, even the one before" {
  var trail = stepping_through([banished, saved, condemned])
  trail.reach(condemned)
  expect trail.earlier == [banished, saved]
  trail.reach(saved)
  expect trail.earlier == []
}

test "a move is forgotten once another story has opened on the way" {
  var trail = stepping_through([banished, saved, condemned])
  trail.intend(each(Move.undo, Move.step(saved)))
  trail.reach(banished)
  trail.reach(saved)
  expect trail.earlier == []
}

test "a chain through every trial can be undone to its start" {
  var trail = stepping_through(List.filled_by(100_000, number => Trial.numbered(number)))
  for number in reverse 0..99_999 {
    expect trail.way_back() == Trial.numbered(number)
    trail.intend(:undo)
    trail.reach(Trial.numbered(number))
  }

  expect trail.way_back() is none
}

expect undo_label(banished, saved) == "Back to the sad ending"
expect undo_label(saved, condemned) == "Undo"
expect undo_label(banished, condemned) == "Undo"
expect undo_label(Trial.numbered(10), Trial.numbered(20)) == "Undo"
