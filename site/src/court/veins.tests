import ./census { every_trial }

fn share_of(picks: List<Pick>) -> F64 {
  tally = Filter { picks }.tally(every_trial)
  F64(tally.acquittals) / F64(tally.trials)
}

test "each vein is much more merciful than either of its causes alone" {
  for vein in known_veins {
    for pick in vein.picks {
      alone = vein.picks.filter(other => other.factor == pick.factor)
      expect share_of(vein.picks) > 1.5 * share_of(alone)
    }
  }
}
