// The canvas that the window is drawn on.
import browser
import ./paint/painter { Painter }
import ./paint/sight { Sight }
import ./rose/camera { Camera, Frame }
import ./rose/glazing { Glazing }

fn keep_painted(canvas: HTMLCanvasElement) {
  frame = Frame { width: F64(canvas.client_width), height: F64(canvas.client_height) }
  canvas.width = frame.width
  canvas.height = frame.height
  sight = Sight { camera: Camera {}, frame }
  var painter = Painter(canvas, Glazing())
  while not painter.paint(sight) { _ = await Window.next_frame() }
}

pub view Stage() {
  <canvas aria-label="The rose window" on.mount={await keep_painted(element)}></canvas>
}
