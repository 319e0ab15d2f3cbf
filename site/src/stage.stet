// The canvas that the window is drawn on, and the gestures that move about it.
import browser
import extra/gestures
import extra/zoomable/buttons { Buttons }
import ./court/hearing { hold }
import ./court/story { verdict_of }
import ./court/trial { Factor, Trial }
import ./half_second
import ./paint/painter { Painter }
import ./paint/sight { Sight }
import ./rose/camera { Frame, deepest_zoom }
import ./rose/geometry { Point }
import ./visit

// Any more pixels than this would slow the painting, and nobody would see the difference.
const finest_pixel_ratio = 2.0

live sight = Sight {
  camera: visit.camera,
  frame: visit.frame,
  filter: visit.filter,
  open_trial: visit.open_trial,
}

// The story is given just this much of the canvas, and each scene is framed above it.
fn story_height(width: F64, height: F64) -> F64 {
  // This matches app.css, where a narrow screen has the story below the canvas and not over it.
  if Window.matches_media("(width < 60rem)") { return 0.0 }

  // The longest story fits in 928 by 330 pixels, and narrower columns need more lines.
  min(height / 2.0, 330.0 + max(0.0, 928.0 - width) / 2.0)
}

fn measure(canvas: HTMLCanvasElement) {
  (width, height) = (F64(max(canvas.client_width, 1)), F64(max(canvas.client_height, 1)))
  visit.resize(Frame {
    width,
    height,
    story_height: story_height(width, height),
    pixel_ratio: window.device_pixel_ratio.clamp(1.0, finest_pixel_ratio),
  })
}

// Moving to another screen can change the pixel ratio, and leave the canvas's size alone.
action measure_on_each_screen(canvas: HTMLCanvasElement) {
  restart if running

  loop {
    measure(canvas)
    _ = await window.match_media("(resolution: {window.device_pixel_ratio}dppx)").next_change()
  }
}

fn mount(canvas: HTMLCanvasElement) {
  measure_on_each_screen(canvas)
  ResizeObserver(_ => measure(canvas)).observe(canvas)
  keep_painted(canvas)

  // When the browser restarts its graphics, it wipes every picture that the painter has kept too.
  canvas.on_contextrestored(_ => keep_painted(canvas))
}

action keep_painted(canvas: HTMLCanvasElement) {
  restart if running

  var painter = Painter(canvas, visit.glazing)
  loop {
    _ = await Window.next_frame()
    painted = copy @sight
    if painter.paint(painted, visit.glazing) { await until @sight != painted }
  }
}

fn steer_by_key(event: KeyEvent) {
  if event.key == "Enter" { visit.open_by_key() }
  motion = gestures.key(event, visit.frame.width, visit.frame.clear_height()) else return
  event.prevent_default()

  // An arrow isn't settled, since sliding the scene back would stop slow presses from leaving it.
  if motion.scale == 1.0 { visit.steer(motion) } else { visit.zoom_at_once(motion.scale) }
}

fn steer_by_wheel(event: PointerEvent) {
  // The browser mustn't have even a sideways scroll, which it could take for a swipe to go back.
  event.prevent_default()
  motion = gestures.wheel(event, always_zooms: true)
  if motion.scale == 1.0 { return }
  visit.steer(motion)
  visit.settle()
}

pub view Stage() {
  var pointers = gestures.Pointers.new()
  var taps = gestures.Taps.new()
  var mouse: Point? = none

  // A pinch lasts until its last finger lifts.
  var is_pinch = false
  live pointed_at = if @mouse is some(pixel)
      and not (visit.is_gliding or half_second.hides_caption) {
    visit.captioned_at(pixel)
  } else {
    none
  }

  fn press(event: PointerEvent) {
    if event.button != 0 { return }
    @pointers.press(event)
    @is_pinch = @pointers.count() > 1
  }

  fn move(event: PointerEvent) {
    @mouse = if event.touch { none } else { Point(event.x, event.y) }
    motion = @pointers.move(event) else return

    // Fingers slip as they let go, and a slip can't be told from a drag.
    if @is_pinch and motion.scale == 1.0 { visit.slide(motion) } else { visit.steer(motion) }
  }

  fn lift(event: PointerEvent) {
    if @pointers.lift(event) {
      // A tap that's ignored mustn't make the next one a double.
      if half_second.ignores_clicks { return }

      // By the second click of a pair, another shard has already slid under the pointer.
      if not @taps.is_double(event) { visit.open_by_click(Point(event.x, event.y)) }
    } else if @pointers.count() == 0 {
      visit.settle()
    }
  }

  fn cancel(event: PointerEvent) {
    @pointers.cancel(event)
    if @pointers.count() == 0 { visit.settle() }
  }

  <div class="stage">
    <canvas
      tabindex="0"
      role="img"
      aria-label="The rose window. The arrow keys move it, plus and minus zoom, and Enter opens a trial."
      on.mount={mount(element)}
      on.pointerdown={press(event)}
      on.pointermove={move(event)}
      on.pointerleave={@mouse = none}
      on.pointerup={lift(event)}
      on.pointercancel={cancel(event)}
      on.wheel={steer_by_wheel(event)}
      on.keydown={steer_by_key(event)}
    ></canvas>
    if @pointed_at is some(trial) and visit.open_trial != trial {
      <Caption trial={trial}/>
    } else if visit.camera.zoom == 1.0 {
      <p class="hint">"Choose any shard." <span>"Scroll or pinch to go closer."</span></p>
    }
    // It's a long way down to one shard, so each press counts twice.
    <div class="corner">
      <Buttons
        can_zoom_in={visit.camera.zoom < deepest_zoom}
        can_zoom_out={visit.camera.zoom > 1.0}
        on.zoom={visit.zoom_by(value * value)}
      />
    </div>
  </div>
}

view Caption(trial: Trial) {
  live jury = hold(trial)

  <div class="caption" class.home={@jury.acquits()}>
    <strong>{verdict_of(@jury)}</strong>
    for factor in Factor.all { <span>{trial.label(factor)}</span> }
  </div>
}
