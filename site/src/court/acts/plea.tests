test "the cook feeds the jury only if it's hungry" (others: Trial, mood: Feeling) {
  event = plea(Trial { ..others, advocate: :cook }, mood)
  expect (event.stirs == [:hunger(:everyone, -3)]) == (mood is :hunger)
}
