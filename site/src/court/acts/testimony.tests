test "only a harsh judge gets the truth out of the mill boy" (weather: Weather) {
  expect Judge.all.filter(judge => testimony(:mill_boy, judge, weather).telling.contains("chalk"))
    == [:bailiff, :inquisitor]
}
