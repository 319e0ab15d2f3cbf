fn hue_of(color: Str) -> Int? { (try color.cut(' ').0.strip_prefix("hsl(")).to_int() }

test "glass is gold from five votes up, and blue below that, whether lit or dim" {
  (number, votes) = (each(0..30), each(0..10))
  hue = hue_of(glass_color(number, votes, true)) else panic("lit glass is given by its hue")
  expect if votes >= 5 { 35 <= hue <= 55 } else { 200 <= hue <= 240 }
  expect glass_color(number, votes, false) == (if votes >= 5 { dim_gold } else { dim_blue })
}
