const banished = Trial.numbered(93_002)
const saved = Trial.numbered(93_022)

test "only a rescue that was chosen has a way back" {
  var trail = Trail()
  trail.reach(banished)
  is_chosen = each(true, false)
  if is_chosen { trail.hope_for(saved) }
  trail.reach(saved)
  expect trail.way_back == if is_chosen { some(banished) } else { none }
}

test "there's no rescue from a happy ending" {
  var trail = Trail()
  trail.reach(saved)
  trail.hope_for(banished)
  trail.reach(banished)
  expect trail.way_back is none
}
