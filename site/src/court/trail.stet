// The reader's path from story to story, which decides whether there's a way back to a sad ending.
import ./hearing { hold }
import ./trial { Trial }

spec fn is_rescue(from: Trial?, to: Trial?) -> Bool {
  from is some(sad) and to is some(happy) and not hold(sad).acquits() and hold(happy).acquits()
}

pub type Trail {
  // The story that was opened last, which may have closed since, and the other one before that.
  pub readonly latest: Trial? = none,
  previous: ProofOnly<Trial?> = proof_only(none),

  // The rescue that was chosen under the latest story.
  pub readonly hoped_for: Trial? = none,
  pub readonly way_back: Trial? = none,
}
  claim @hoped_for is none or is_rescue(@latest, @hoped_for)
  // The way back leads from an acquittal to the banishment that was read just before it.
  claim @way_back is none or (@way_back == @previous and is_rescue(@way_back, @latest))

pub fn Trail.new() -> Trail { Trail {} }

// This is ignored unless it leads from a sad ending to a happy one.
pub fn Trail.hope_for(edit self, rescue: Trial) {
  claim @latest == old @latest and @way_back == old @way_back
  claim @hoped_for == if is_rescue(@latest, rescue) { some(rescue) } else { old @hoped_for }

  sad = @latest else return
  if not hold(sad).acquits() and hold(rescue).acquits() { @hoped_for = rescue }
}

pub fn Trail.reach(edit self, trial: Trial) {
  claim @latest == trial

  // Opening the same story again changes nothing, so an interrupted glide loses nothing.
  claim if old @latest == trial {
    identical(self, old self)
  } else {
    @previous == old @latest
      and @hoped_for is none
      and @way_back == if old @hoped_for == trial { old @latest } else { none }
  }

  if @latest == trial { return }
  @way_back = if @hoped_for == trial { @latest } else { none }
  @previous = proof_only(@latest)
  @latest = trial
  @hoped_for = none
}
