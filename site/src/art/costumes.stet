// What each judge, witness and advocate wears and carries.
import ../court/cast { Advocate, Judge, Witness }
import ./person { beard, book, brimmed_hat, cap, cross, hair, hood, person, sack, scroll, staff }
import ./piece {
  Picture, azure, black, disc, glass, gray, green, line, oak, oval, placed, ruby, rust, slate,
  straw, teal, violet, white,
}

const coronet = glass(straw, "M-8 -5 L-11 -17 L-4 -11 L0 -19 L4 -11 L11 -17 L8 -5 Z")

const miter = [
  glass(white, "M-8 -4 L-9 -14 L0 -25 L9 -14 L8 -4 Z"),
  line("M0 -7 V-19 M-4 -14 H4", color: ruby, width: 1.6),
]

const steeple_hat = [
  glass(white, "M-17 -25 Q-25 -6 -19 10 L-13 7 Z"),
  glass(violet, "M-9 1 L-17 -25 L6 -7 Z"),
]

const feather = glass(white, "M0 -12 Q-6 -26 -19 -20 Q-11 -12 0 -12 Z")
const helmet = [glass(gray, "M-9 9 V-4 Q0 -18 9 -4 L11 9 Z"), line("M0 -1 H9 M5 -1 V6", width: 1.5)]
const tonsure = glass(oak, "M-10 2 L-8 -7 Q0 -4 8 -7 L9 -3.5 Q0 -1.5 -5 -3 Z")

const fools_cap = [
  glass(ruby, "M-9 -2 Q-10 -10 -16 -9 Q-8 -21 0 -9 Q8 -21 16 -9 Q10 -10 9 -3 Z"),
  disc(straw, -16, -8, 2),
  disc(straw, 16, -8, 2),
]

const sword = [glass(white, "M-2 -4 V-29 L0 -33 L2 -29 V-4 Z"), glass(straw, "M-6 -6 H6 V-3 H-6 Z")]
const capon = [glass(white, "M-1.5 0 V-9 H1.5 V0 Z"), oval(rust, 1, -13, 5, 7)]

const lapdog = [
  oval(white, 5, -4, 7, 4.5),
  disc(white, 10, -10, 4),
  oval(oak, 7, -9, 1.6, 3),
  line("M11.5 -10.5 h0.1", width: 1.3),
]

const candle = [
  glass(white, "M-2 2 V-15 H2 V2 Z"),
  glass(rust, "M0 -26 Q-7 -16 0 -15 Q7 -16 0 -26 Z"),
]

const lantern = [glass(straw, "M0 1 L5 6 V16 H-5 V6 Z"), line("M-5 6 H5 M0 6 V16")]
const bowl = glass(rust, "M-7 -7 H9 Q8 0 1 0 Q-6 0 -7 -7 Z")

const goose = [
  glass(rust, "M9 -19 L15 -17 L9 -15 Z"),
  glass(white, "M-9 -4 H3 Q1 -22 8 -20 Q12 -18 7 -13 C14 8 -6 10 -9 -4 Z"),
]

const axe = [staff(), glass(gray, "M1 -24 L10 -28 Q12 -21 10 -14 L1 -19 Z")]

const herbs = [
  oval(green, -3, -8, 2.5, 6),
  oval(green, 6, -8, 2.5, 6),
  oval(green, 1.5, -12, 2.5, 8),
]

const pot = [line("M-6 8 Q1 -7 8 8", width: 1.2), glass(slate, "M-7 8 H9 C14 22 -12 22 -7 8 Z")]

const lute = [
  glass(oak, "M-6 3 L10 -15 L13 -12 L-3 6 Z"),
  oval(straw, -8, 8, 8, 7),
  disc(black, -7, 7, 1.8),
]

const lectern = [
  glass(oak, "M-8 2 L-2 -4 V-34 H2 V-4 L8 2 Z"),
  glass(oak, "M-12 -29 L10 -42 L12 -38 L-10 -25 Z"),
]

fn child(picture: Picture) -> Picture { placed(picture, 0, 0, scale: 0.8) }

pub fn judge_figure(judge: Judge) -> Picture {
  match judge {
    :abbess =>
      person(black, placed([hood(black)], 0, 0, scale: 1.2) + [hood(white)], [cross(straw)])
    :bailiff => person(green, [hair(oak), cap(black)], scroll())
    :boy_count => placed(child(person(ruby, [hair(straw), coronet], [])), 0, -9)
    :provost => person(violet, [hair(black), cap(rust)], capon)
    :bishop => person(violet, miter, [staff(straw), disc(straw, 3, -28, 5), disc(ruby, 3, -28, 2)])
    :seigneur => person(ruby, [beard(black), feather, cap(teal)], sword)
    :inquisitor => person(white, [hood(black), brimmed_hat(ruby)], candle)
    :duchess => person(teal, steeple_hat, lapdog)
    :scholar => person(
      ruby,
      [hair(gray), cap(black), line("M-4 -3 h5 v4 h-5 Z M2.5 -3 h5 v4 h-5 Z")],
      book(green),
    )
    :elder => person(oak, [hair(white), beard(white)], [staff()])
  }
}

pub fn witness_figure(witness: Witness) -> Picture {
  match witness {
    :brother => placed(person(teal, [hair(rust)], []), 0, 0, scale: 0.68)
    :bakers_wife => person(rust, [hood(white)], [staff(), oval(straw, 0, -28, 5, 8)])
    :watchman => person(slate, [hair(oak), brimmed_hat(gray)], lantern)
    :priest => person(black, [tonsure], book(ruby))
    :beggar => person(gray, [hood(oak), beard(gray)], [bowl])
    :tax_collector => person(violet, [hair(black), cap(black)], scroll() + [sack(oak)])
    :goose_girl => child(person(azure, [hair(straw)], goose))
    :forester => person(oak, [hood(green), beard(rust)], axe)
    :pilgrim => person(teal, [beard(oak), brimmed_hat(oak), disc(white, 0, -9, 2.5)], [staff()])
    :mill_boy => child(person(white, [hair(oak), cap(white)], [sack(straw)]))
  }
}

pub fn advocate_figure(advocate: Advocate) -> Picture {
  match advocate {
    :perrine => lectern  // She leaves it empty, and pleads from beside the sow.
    :grandmother => person(violet, [hood(gray)], [glass(oak, "M-1 0 h2.5 V35 h-2.5 Z")])
    :friar => person(oak, [tonsure], [cross(white)])
    :herbwife => person(teal, [hood(straw)], herbs)
    :cook => person(white, [hair(black), cap(white)], pot)
    :merchant => person(rust, [beard(oak), cap(violet)], [sack(straw)])
    :minstrel => person(azure, [hair(straw), feather, cap(ruby)], lute)
    :fool => person(straw, fools_cap, [line("M0 0 L3 -14", width: 1.6), disc(ruby, 3, -16, 3.5)])
    :knight => person(gray, helmet, sword)
    :lawyer => person(black, [hair(white), cap(ruby)], scroll())
  }
}
