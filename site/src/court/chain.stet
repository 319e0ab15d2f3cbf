// The chain of steps that the reader has taken from story to story, and the way back along it.
import ./hearing { hold }
import ./trial { Trial }

pub type Move = step(Trial) | undo

pub type Chain {
  // The story that was opened last, which may have closed since.
  pub readonly latest: Trial? = none,

  // The stories before that one in the chain, from its start.
  pub readonly earlier: List<Trial> = [],

  // The move that was last chosen under the latest story. It only counts once its own story opens.
  pub readonly intended: Move? = none,
}
  // No story follows itself, so going back always leads to another.
  claim every at in 1..@earlier.size { @earlier[at - 1] != @earlier[at] }
  claim @earlier.is_empty() or (@latest is some(trial) and @earlier.last() != trial)

pub fn Chain.new() -> Chain { Chain {} }

pub fn Chain.way_back(self) -> Trial? { @earlier.last() }

pub fn Chain.intend(edit self, move: Move) {
  claim @intended == move and @latest == old @latest and @earlier == old @earlier

  @intended = move
}

// What opening a story does to a chain.
pub spec fn Chain.follows(self, before: Chain, opened: Trial) -> Bool {
  // Opening the same story again changes nothing, so an interrupted glide loses nothing.
  if before.latest == opened { return identical(self, before) }
  if @latest != opened or @intended is not none { return false }
  if before.intended == Move.step(opened) and before.latest is some(left) {
    @earlier == before.earlier + [left]
  } else if before.intended == Move.undo and before.earlier.last() == opened {
    @earlier + [opened] == before.earlier
  } else {
    @earlier.is_empty()
  }
}

pub fn Chain.reach(edit self, trial: Trial) {
  claim @follows(old self, trial)

  if @latest == trial { return }
  if @intended == Move.step(trial) and @latest is some(left) {
    @earlier.push(left)
  } else if @intended == Move.undo and @way_back() == trial {
    _ = @earlier.pop()
  } else {
    @earlier.clear()
  }

  @latest = trial
  @intended = none
}

// Trying something never costs the reader their place, even if the trial is already in the chain.
pub proof fn an_undo_takes_back_its_step(
  here: Trial,
  there: Trial,
  start: Chain,
  stepped: Chain,
  undone: Chain,
) {
  require start.latest == here and start.intended == Move.step(there) and there != here
  require stepped.follows(start, there)
  require undone.follows(Chain { ..stepped, intended: Move.undo }, here)
  claim stepped.way_back() == here
  claim undone.latest == here and undone.earlier == start.earlier
}

// The words on the button that takes back a step.
pub fn undo_label(from: Trial, to: Trial) -> Str {
  spec is_rescue = hold(from).votes_for_mercy() < 5 <= hold(to).votes_for_mercy()
  claim result == if is_rescue { "Back to the sad ending" } else { "Undo" }

  if not hold(from).acquits() and hold(to).acquits() { "Back to the sad ending" } else { "Undo" }
}
