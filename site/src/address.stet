// The open trial is kept in the address, so that it survives a reload and can be sent to a friend.
import router
import ./court/trial { Trial, TrialNumber }

fn parse_trial(digits: Str) -> Trial? { Trial.numbered(try TrialNumber.of(try digits.to_int())) }

pub fn linked_trial() -> Trial? { parse_trial(try router.query("trial")) }

pub fn link_to(open_trial: Trial?) {
  if open_trial == linked_trial() { return }
  if open_trial is some(trial) {
    router.replace("?trial={trial.number().zero_pad(5)}")
  } else {
    router.replace("?")
  }
}
