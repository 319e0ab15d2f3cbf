const wet_nap = Trial {
  weather: :rain,
  judge: :elder,
  witness: :watchman,
  advocate: :fool,
  antic: :sleeps,
}

test "a passage's effects are the changes in the jurors' hearts" {
  expect story_of(wet_nap)[0].effects() == [
    Effect { feeling: :hunger, rose: false, jurors: Juror.all },
    Effect { feeling: :affection, rose: true, jurors: [:thibaut, :jehanne, :mahaut, :ysabeau] },
  ]
}

test "a juror with no hunger left isn't said to have lost any" {
  // The rain has already taken the only hunger that Odo, Thibaut, Berthe and Ysabeau had.
  bitter_roots = story_of(Trial { ..wet_nap, advocate: :herbwife })[3]
  expect name_jurors(bitter_roots.effects()[0].jurors)
    == "Raoul, Jehanne, Anseau, Mahaut and Guillot"
}

expect name_jurors(Juror.all) == "all nine"
expect name_jurors(Juror.all[2..]) == "all but Odo and Thibaut"
expect name_jurors([:berthe]) == "Berthe"

test "the ending names those who voted the other way" {
  expect verdict_of(hold(wet_nap)) == "She goes home, 8 votes to 1"
  expect ending_of(hold(wet_nap)).starts_with("Odo will grumble")
  expect verdict_of(Jury.at_dawn()) == "She is banished, 8 votes to 1"
  expect ending_of(Jury.at_dawn()).starts_with("Only Ysabeau would have kept her.")
}

// The bits of a number below 512 choose one of the groups that the nine can form.
fn group_numbered(bits: Int) -> List<Juror> {
  Juror.all.filter(juror => ((bits >> Int(juror)) & 1) == 1)
}

fn all_but(group: [Juror]) -> List<Juror> { Juror.all.filter(juror => not group.has(juror)) }

fn named_in(words: Str) -> List<Juror> { Juror.all.filter(juror => words.contains(juror.label)) }

fn jury_with(friends: [Juror]) -> Jury {
  var jury = Jury.at_dawn()
  jury.feel(:affection(:everyone, -12))
  for friend in friends { jury.feel(:affection(:only(friend), 12)) }
  jury
}

test "any group of jurors can be read back from its name" {
  for bits in 0..512 {
    group = group_numbered(bits)
    words = name_jurors(group)
    expect group
      == (if words.starts_with("all ") { all_but(named_in(words)) } else { named_in(words) })
    expect words.starts_with("all but ") == (6 <= group.size <= 8)
  }
}

test "however the nine vote, the ending names her few friends or her few foes, and nobody else" {
  for bits in 0..512 {
    friends = group_numbered(bits)
    expect named_in(ending_of(jury_with(friends))) == match friends.size {
      0..=4 => friends
      5 => []
      else => all_but(friends)
    }
  }
}

test "anger that outlasts the knight's fainting is said to have lasted" {
  story = story_of(Trial.numbered(60_448))
  expect story[3].event.telling.ends_with("stay angry.")
  expect story[4].event.telling.contains("still")
}

test "an ending doesn't forget Perrine's plea, or the piglets" {
  (banished, farrowed) = (Trial.numbered(0), Trial.numbered(1815))
  expect ending_of(hold(banished)).ends_with("walking home alone.")
  expect story_of(banished)[3].event.telling.contains("begs")
  expect story_of(farrowed)[4].event.telling.contains("nine piglets")
  expect ending_of(hold(farrowed)).ends_with("The whole village walks them home.")
}
