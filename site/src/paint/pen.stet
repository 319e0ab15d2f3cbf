// Small helpers for the browser's canvas.
import browser
import math { tau }
import ../rose/geometry { Point, Polygon }

pub type Pen = CanvasRenderingContext2D

pub fn pen_of(canvas: HTMLCanvasElement) -> Pen {
  canvas.get_context("2d") else panic("every browser has a 2D canvas")
}

// Returns the pen of a canvas that isn't on the page.
pub fn spare_canvas(width: F64, height: F64) -> Pen {
  canvas = document.create_element("canvas")
  canvas.width = width.ceil()
  canvas.height = height.ceil()
  pen_of(canvas)
}

pub fn path_of(polygon: Polygon) -> Path2D {
  path = Path2D()
  for corner in polygon.corners { path.line_to(corner.x, corner.y) }
  path.close_path()
  path
}

pub fn add_circle(path: Path2D, center: Point, radius: F64) {
  path.move_to(center.x + radius, center.y)
  path.arc(center.x, center.y, radius, 0, tau)
}
