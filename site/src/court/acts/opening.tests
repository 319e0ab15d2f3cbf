test "the Abbess serves soup only when it's cold" {
  with_soup = Weather.all.filter(weather => opening(:abbess, weather).telling.contains("soup"))
  expect with_soup == [:hail, :frost, :snow]
  expect opening(:abbess, :snow).stirs == [:hunger(:everyone, -3)]
}

test "every opening names its own judge" (judge: Judge, weather: Weather) {
  title = judge.label.strip_prefix("The ") else panic("every judge has a title")
  expect opening(judge, weather).telling.contains(title)
}

test "those who think of dinner during the Scholar's Latin are those who grow hungry" {
  event = opening(:scholar, :sun)
  expect event.stirs.has(:hunger(:merry, 1))
  expect event.telling.ends_with("the merry think of dinner.")
}
