fn JuryMoment.totals(self) -> List<Int> { Feeling.all.map(feeling => @jury.total(feeling)) }

test "the knight's fainting soothes everyone, and still leaves the room angry" {
  moments = moments_of(Trial.numbered(60_448))
  expect moments[0].totals() == [20, 23, 28] and moments[0].jury.mood() == :affection
  expect Juror.all.all(juror => moments[4].shift(juror, :grudge) == -2)
  expect moments[4].totals() == [20, 43, 34] and moments[4].jury.mood() == :grudge
}

test "a feeling is only said to move as far as it had room to" {
  truffle = moments_of(Trial.numbered(310))[5]
  expect [Juror.odo, :jehanne, :raoul].map(juror => truffle.shift(juror, :grudge)) == [-3, -2, -1]
  expect truffle.shift(:odo, :hunger) == 0
}
