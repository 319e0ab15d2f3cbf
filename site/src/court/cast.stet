// The five things that can differ between trials, with the ten ways that each can go.

pub table Weather | label: Str {
  sun             | "Sunshine"
  rain            | "Rain"
  fog             | "Fog"
  wind            | "High wind"
  heat            | "Great heat"
  thunder         | "Thunder"
  hail            | "Hail"
  frost           | "Hard frost"
  snow            | "Snow"
  rainbow         | "A rainbow"
}

pub table Judge | label: Str {
  abbess        | "The Abbess"
  bailiff       | "The Bailiff"
  boy_count     | "The Boy Count"
  provost       | "The Provost"
  bishop        | "The Bishop"
  seigneur      | "The Seigneur"
  inquisitor    | "The Inquisitor"
  duchess       | "The Duchess"
  scholar       | "The Scholar"
  elder         | "The Elder"
}

pub table Witness | label: Str {
  brother         | "The little brother"
  bakers_wife     | "The baker’s wife"
  watchman        | "The watchman"
  priest          | "The priest"
  beggar          | "The beggar"
  tax_collector   | "The tax collector"
  goose_girl      | "The goose girl"
  forester        | "The forester"
  pilgrim         | "The pilgrim"
  mill_boy        | "The mill boy"
}

pub table Advocate | label: Str {
  perrine          | "Perrine herself"
  grandmother      | "The grandmother"
  friar            | "The friar"
  herbwife         | "The herbwife"
  cook             | "The cook"
  merchant         | "The merchant"
  minstrel         | "The minstrel"
  fool             | "The fool"
  knight           | "The knight"
  lawyer           | "The Paris lawyer"
}

pub table Antic | label: Str {
  bolts         | "She bolts"
  kneels        | "She kneels"
  sneezes       | "She sneezes"
  digs          | "She digs"
  sleeps        | "She falls asleep"
  eats          | "She eats the evidence"
  sings         | "She sings"
  nuzzles       | "She nuzzles Perrine"
  farrows       | "She has piglets"
  rolls         | "She rolls over"
}
