// Paints the canvas again whenever what it should show has changed.
import browser
import ../paint/painter { Painter }
import ../paint/sight { Sight }
import ../visit

live sight = Sight {
  camera: visit.camera,
  frame: visit.frame,
  filter: visit.filter,
  open_trial: visit.open_trial,
}

pub fn keep_painted(canvas: HTMLCanvasElement) {
  paint_afresh(canvas)

  // When the browser restarts its graphics, it wipes every picture that the painter has kept too.
  canvas.on_contextrestored(_ => paint_afresh(canvas))
}

action paint_afresh(canvas: HTMLCanvasElement) {
  restart if running

  var painter = Painter(canvas, visit.glazing)
  loop {
    _ = await Window.next_frame()
    painted = copy @sight
    if painter.paint(painted, visit.glazing) { await until @sight != painted }
  }
}
