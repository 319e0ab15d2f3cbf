test "the Abbess serves soup only when it's cold" {
  with_soup = Weather.all.filter(weather => opening(:abbess, weather).telling.contains("soup"))
  expect with_soup == [:hail, :frost, :snow]
  expect opening(:abbess, :snow).stirs == [:hunger(:everyone, -3)]
}

test "every opening names its own judge" (judge: Judge, weather: Weather) {
  title = judge.label.strip_prefix("The ") else panic("every judge has a title")
  expect opening(judge, weather).telling.contains(title)
}
