// The parts that people are made of. A person faces right, with their feet at the origin.
import ./piece {
  Picture, Piece, disc, glass, green, ice, line, oak, oval, placed, ruby, rust, skin, straw, white,
}

pub fn face() -> Picture {
  [
    disc(skin, 0, -56, 8.5),
    line("M-1.5 -57 h0.1 M4.5 -57 h0.1", width: 1.6),
    line("M2 -56.5 l1 3 h-1.5 M-0.5 -51.3 h3.5", width: 0.55),
  ]
}

// The headgear is drawn about the middle of the head, and what's held about the hand.
pub fn person(robe: Literal, headgear: [Piece], held: [Piece]) -> Picture {
  gown: Picture = [
    glass(oak, "M-8 -2 V2 H0 V-2 H2 V2 H12 L8 -2 Z"),
    glass(robe, "M-5 -48 Q-12 -47 -12 -36 L-13 -1 Q0 1 13 -1 L10 -38 Q10 -47 5 -48 Z"),
    line("M-6 -24 Q-8 -12 -7 -3 M0 -23 V-3 M5 -24 Q8 -12 7 -3", width: 0.55),
    glass(straw, "M-12 -29 Q0 -26 11 -29 V-26 Q0 -23 -12 -26 Z"),
  ]
  arm = [glass(robe, "M-6 -44 Q-7 -29 12 -31 V-37 Q2 -37 1 -44"), disc(skin, 14, -34, 2.8)]
  gown + face() + placed(headgear, 0, -56) + placed(held, 14, -34) + arm
}

pub fn hair(color: Literal) -> Piece {
  glass(color, "M8 -4 C7 -13 -11 -13 -10 1 Q-10 6 -6 7 Q-4 0 -4 -4 Q3 -3 8 -4 Z")
}

pub fn hood(color: Literal) -> Piece {
  glass(
    color,
    "M0 -12 C-14 -12 -12 4 -13 13 Q0 17 11 12 C11 2 13 -12 0 -12 Z M1 -6 C10 -6 9 8 1 8 C-8 8 -8 -6 1 -6 Z",
  )
}

pub fn cap(color: Literal) -> Piece { glass(color, "M-9 -4 L-11 -11 Q0 -16 11 -11 L9 -4 Z") }

pub fn brimmed_hat(color: Literal) -> Piece {
  glass(color, "M-15 -4 L-7 -8 C-7 -16 7 -16 7 -8 L15 -4 Z")
}

pub fn beard(color: Literal) -> Piece { glass(color, "M-7 3 Q1 8 8 3 Q8 13 1 19 Q-6 13 -7 3 Z") }

pub fn staff(color: Literal = oak) -> Piece { glass(color, "M-1.3 -26 h2.6 V35 h-2.6 Z") }

pub fn cross(color: Literal) -> Piece {
  glass(color, "M-1.5 2 V-11 H-6 V-14 H-1.5 V-19 H1.5 V-14 H6 V-11 H1.5 V2 Z")
}

pub fn scroll() -> Picture {
  [glass(white, "M0 -10 H11 V12 H0 Z"), line("M3 -6 h6 M3 -2 h6 M3 2 h6 M3 6 h4")]
}

pub fn book(color: Literal) -> Picture {
  [glass(color, "M-2 -14 H10 V1 H-2 Z"), oval(straw, 4, -7, 2.4, 3)]
}

pub fn sack(color: Literal) -> Piece { glass(color, "M-1 1 C-12 16 13 18 3 1 L5 -4 H-3 Z") }

// She kneels, so she's only about fifty units tall.
pub fn perrine(is_glad: Bool) -> Picture {
  dress: Picture = [
    glass(ruby, "M-4 -33 Q-9 -30 -8 -18 Q-17 -10 -16 0 H11 Q13 -8 6 -18 Q8 -30 4 -33 Z"),
    glass(white, "M-2 -19 H6 Q13 -8 11 0 H0 Z"),
    glass(rust, "M-8 -39 Q-15 -30 -12 -19 Q-7 -26 -5 -36 Z"),
  ]
  head = [disc(skin, 0, 0, 8.5), hair(rust)]
  dress + placed(head, 0, -41) + (if is_glad { rejoicing() } else { weeping() })
}

fn rejoicing() -> Picture {
  [
    line("M-2.5 -41 q1.5 -2 3 0 M3.5 -41 q1.5 -2 3 0 M-0.5 -37.5 q2.5 3 5 0"),
    glass(green, "M-9 -46 Q0 -52 8 -47 L7 -50 Q0 -55 -8 -49 Z"),
    disc(white, -5, -50, 2.2),
    disc(white, 3, -51, 2.2),
    glass(ruby, "M-2 -30 Q7 -29 12 -40 L16 -37 Q10 -22 -2 -24"),
    disc(skin, 15, -41, 2.6),
  ]
}

fn weeping() -> Picture {
  [
    line("M-2.5 -42 q1.5 2 3 0 M3.5 -42 q1.5 2 3 0 M0 -35.5 q1.8 -2 3.6 0"),
    line("M-1.5 -39.5 v2", color: "#3f8fe0", width: 1.3),
    glass(ice, "M13 -34 q-4 6 0 6 q4 0 0 -6 Z"),
    glass(ruby, "M-3 -30 L3 -27 L5 -35 L9 -34 L7 -21 Q0 -20 -5 -25"),
    disc(skin, 7.5, -37, 2.7),
  ]
}
