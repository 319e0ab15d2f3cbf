// The canvas that the window is drawn on, with its caption and its zoom buttons.
import browser
import extra/zoomable/buttons { Buttons }
import ../rose/camera { deepest_zoom }
import ../visit
import ./caption { CaptionOrHint }
import ./input
import ./measuring { keep_measured }
import ./painting { keep_painted }

fn mount(canvas: HTMLCanvasElement) {
  keep_measured(canvas)
  keep_painted(canvas)
}

pub view Stage() {
  <div class="stage">
    <canvas
      tabindex="0"
      role="img"
      aria-label="The rose window. The arrow keys move it, plus and minus zoom, and Enter opens a trial."
      on.mount={mount(element)}
      on.pointerdown={input.press(event)}
      on.pointermove={input.move(event)}
      on.pointerleave={input.leave()}
      on.pointerup={input.lift(event)}
      on.pointercancel={input.cancel(event)}
      on.wheel={input.turn_wheel(event)}
      on.keydown={input.press_key(event)}
    ></canvas>
    <CaptionOrHint mouse={input.mouse}/>
    // It's a long way down to one shard, so each press counts twice.
    <div class="corner">
      <Buttons
        can_zoom_in={visit.camera.zoom < deepest_zoom}
        can_zoom_out={visit.camera.zoom > 1.0}
        on.zoom={visit.zoom_by(value * value)}
      />
    </div>
  </div>
}
