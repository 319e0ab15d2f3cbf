// The nine villagers who decide the case, what they feel, and how their feelings become votes.

pub const jury_size = 9
pub const majority = 5

pub table Juror | label: Str | trade: Str {
  odo           | "Odo"      | "baker"
  thibaut       | "Thibaut"  | "miller"
  raoul         | "Raoul"    | "butcher"
  jehanne       | "Jehanne"  | "alewife"
  anseau        | "Anseau"   | "sexton"
  berthe        | "Berthe"   | "gardener"
  mahaut        | "Mahaut"   | "widow"
  guillot       | "Guillot"  | "shepherd"
  ysabeau       | "Ysabeau"  | "midwife"
}

// The jurors whom something touches. Most belong to several of these.
pub type Audience = everyone | traders | poor | devout | merry | parents | herders | only(Juror)

pub table is_among(juror: Juror, audience: Audience) -> Bool {
  _                                      | :everyone     => true
  :odo or :thibaut or :raoul or :jehanne | :traders      => true
  :anseau or :mahaut or :guillot         | :poor         => true
  :odo or :anseau or :berthe or :mahaut  | :devout       => true
  :raoul or :jehanne or :guillot         | :merry        => true
  :thibaut or :jehanne or :mahaut or :ysabeau | :parents => true
  :berthe or :guillot or :ysabeau        | :herders      => true
  _                                      | :only(named)  => juror == named
  _                                      | _             => false
}

pub type Feeling = hunger | grudge | affection

pub const strongest = 12
pub type Strength = Int where 0 <= it <= strongest
pub type Shift = Int where -strongest <= it <= strongest

pub data Heart { hunger: Strength, grudge: Strength, affection: Strength }

pub fn Heart.strength(self, feeling: Feeling) -> Strength {
  claim result == [@hunger, @grudge, @affection][Int(feeling)]

  match feeling {
    :hunger => @hunger
    :grudge => @grudge
    :affection => @affection
  }
}

// This is the only rule by which anyone votes.
pub fn Heart.is_merciful(self) -> Bool { @affection > @hunger + @grudge }

table heart_at_dawn(juror: Juror) -> Heart {
  :odo     => Heart { hunger: 1, grudge: 6, affection: 1 }
  :thibaut => Heart { hunger: 1, grudge: 4, affection: 2 }
  :raoul   => Heart { hunger: 3, grudge: 2, affection: 3 }
  :jehanne => Heart { hunger: 2, grudge: 3, affection: 3 }
  :anseau  => Heart { hunger: 3, grudge: 2, affection: 3 }
  :berthe  => Heart { hunger: 1, grudge: 3, affection: 3 }
  :mahaut  => Heart { hunger: 5, grudge: 1, affection: 4 }
  :guillot => Heart { hunger: 3, grudge: 1, affection: 4 }
  :ysabeau => Heart { hunger: 1, grudge: 1, affection: 5 }
}

// A stir raises or lowers one feeling in everyone that it reaches.
pub type Stir = hunger(Audience, Shift) | grudge(Audience, Shift) | affection(Audience, Shift)

fn shifted(strength: Strength, shift: Shift) -> Strength { (strength + shift).clamp(0, strongest) }

fn Heart.stirred(self, juror: Juror, stir: Stir) -> Heart {
  match stir {
    :hunger(audience, shift) if is_among(juror, audience) => Heart {
      ..self,
      hunger: shifted(@hunger, shift),
    }
    :grudge(audience, shift) if is_among(juror, audience) => Heart {
      ..self,
      grudge: shifted(@grudge, shift),
    }
    :affection(audience, shift) if is_among(juror, audience) => Heart {
      ..self,
      affection: shifted(@affection, shift),
    }
    else => self
  }
}

spec fn is_kindness(stir: Stir) -> Bool {
  match stir {
    :hunger(_, shift) | :grudge(_, shift) => shift <= 0
    :affection(_, shift) => shift >= 0
  }
}

// Feeding, soothing or charming a juror never costs her a vote there and then, and nothing else can
// win her one. It may still change the room's mood, and so what happens in a later act.
pub proof fn only_kindness_helps(heart: Heart, juror: Juror, stir: Stir) {
  spec after = heart.stirred(juror, stir)
  claim if heart.is_merciful() and is_kindness(stir) { after.is_merciful() }
  claim if after.is_merciful() and not heart.is_merciful() { is_kindness(stir) }
}

// How far a stir asks that one feeling of one juror be moved.
spec fn pull_on(juror: Juror, feeling: Feeling, stir: Stir) -> Int {
  (named, audience, shift) = match stir {
    :hunger(who, amount) => (Feeling.hunger, who, amount)
    :grudge(who, amount) => (Feeling.grudge, who, amount)
    :affection(who, amount) => (Feeling.affection, who, amount)
  }

  if feeling == named and is_among(juror, audience) { shift } else { 0 }
}

// A stir moves its own feeling in its own audience, wherever there's room, and moves nothing else.
pub proof fn stirs_go_where_they_say(heart: Heart, juror: Juror, stir: Stir, feeling: Feeling) {
  spec (was, now) = (heart.strength(feeling), heart.stirred(juror, stir).strength(feeling))
  claim (now > was) == (pull_on(juror, feeling, stir) > 0 and was < strongest)
  claim (now < was) == (pull_on(juror, feeling, stir) < 0 and was > 0)
}

// The hearts are private, so that a stir is the only way for anything to reach them.
pub type Jury { hearts: [Heart; jury_size] }

pub fn Jury.at_dawn() -> Jury {
  var hearts = [Heart { hunger: 0, grudge: 0, affection: 0 }; jury_size]
  for seat, juror in Juror.all { hearts[seat] = heart_at_dawn(juror) }
  Jury { hearts }
}

pub fn Jury.heart(self, juror: Juror) -> Heart { @hearts[Int(juror)] }

pub fn Jury.feel(edit self, stir: Stir) {
  claim every juror: Juror {
    @heart(juror) == (old self).heart(juror).stirred(juror, stir)
  }

  for seat, juror in Juror.all { @hearts[seat] = @hearts[seat].stirred(juror, stir) }
}

pub fn Jury.merciful(self) -> List<Juror> {
  claim every juror: Juror { result.has(juror) == @heart(juror).is_merciful() }
  claim result.size == @votes_for_mercy()

  Juror.all.filter(juror => @heart(juror).is_merciful())
}

pub fn Jury.unmerciful(self) -> List<Juror> {
  claim every juror: Juror { result.has(juror) == not @heart(juror).is_merciful() }
  claim result.size == 9 - @votes_for_mercy()

  Juror.all.filter(juror => not @heart(juror).is_merciful())
}

pub type Votes = Int where 0 <= it <= jury_size

pub fn Jury.votes_for_mercy(self) -> Votes {
  claim result == @hearts.count(heart => heart.affection > heart.hunger + heart.grudge)

  @hearts.count(heart => heart.is_merciful())
}

pub fn Jury.acquits(self) -> Bool {
  claim result == (@hearts.count(heart => heart.affection > heart.hunger + heart.grudge) >= 5)

  @votes_for_mercy() >= majority
}

pub fn Jury.total(self, feeling: Feeling) -> Int {
  claim result == Juror.all.sum(juror => @heart(juror).strength(feeling))

  @hearts.sum(heart => heart.strength(feeling))
}

// The feeling that's strongest in the room as a whole. A tie goes to grudge, and then to hunger.
pub fn Jury.mood(self) -> Feeling {
  claim every other: Feeling { @total(other) <= @total(result) }
  claim result is :grudge or @total(:grudge) < @total(result)
  claim result is not :affection or @total(:hunger) < @total(result)

  (hunger, grudge, affection) = (@total(:hunger), @total(:grudge), @total(:affection))
  if grudge >= max(hunger, affection) { return :grudge }
  if hunger >= affection { :hunger } else { :affection }
}
