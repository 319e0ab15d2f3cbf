// The half second of ignored clicks. Whatever a click closes may leave the glass under the pointer,
// where a quick second click would open a stranger's story and end the chain.

// What the reader used. A button is a button even when it's pressed by a key.
pub type Control = button | glass | key

// `story_closed` is for a story that closes as a glide sets off.
pub type Occasion = story_closed(Control) | sheet_clicked

// This is all that starts it.
table starts_it(occasion: Occasion) -> Bool {
  // That's every step and undo, and any other button that closes the open story.
  :story_closed(:button) => true

  // A key can't fall through to the glass, and the glass tells its own double clicks.
  :story_closed(:key)    => false
  :story_closed(:glass)  => false

  // A dialog doesn't say whether it was closed by a click or by Escape, so every click counts,
  // whether it's on the sheet or outside it.
  :sheet_clicked         => true
}

// This is all that it stops. Drags, pinches, the wheel and the keys go on working.
pub live ignores_clicks = count_down.running
pub live hides_caption = count_down.running

pub fn report(occasion: Occasion) {
  if starts_it(occasion) { count_down() }
}

action count_down() {
  restart if running

  await sleep(500ms)
}
