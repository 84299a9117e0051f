// The fabric in the side view. It has thousands of facets, so it's painted on a canvas.
import browser
import ../drawing/camera as picture { Camera }
import ../drawing/facets
import ../drawing/relief
import ../pitch
import ../rules/fabric { Fabric }
import ../rules/lawn { Point }
import ../rules/terrain

pub view Cloth(camera: Camera) {
  task repaint {
    restart on pitch.canopy, pitch.plan.slope, camera

    await next_draw()
    pen = document.element("canvas#cloth").get_context("2d") else return
    pen.clear_rect(0, 0, picture.width, picture.height)
    if pitch.canopy is :pitched(fabric) { paint(pen, fabric, camera) }
  }

  <canvas id="cloth" width="1200" height="780" aria-hidden="true"></canvas>
}

fn paint(pen: CanvasRenderingContext2D, fabric: Fabric, camera: Camera) {
  levels = terrain.levels_of(fabric, pitch.plan.slope)
  points = List.filled_by(levels.size, node => camera.see(fabric.mesh.point_of(node), levels[node]))

  // This shows through the seams between facets, which draws the mesh, and fills the hem's tips.
  outline(pen, points[fabric.mesh.cells.size..])
  pen.fill_style = "hsl(40 38% 66%)"
  pen.fill()
  pen.stroke_style = "#5d4a2b"
  pen.line_width = 5
  pen.line_join = :round
  pen.stroke()

  for facet in facets.far_to_near(facets.facets_of(fabric, levels), fabric.mesh, camera) {
    outline(pen, facet.corners.map(node => points[node]))
    pen.fill_style = "hsl(40 45% {relief.lightness(facet.light) * 1.3 - 28.0}%)"
    pen.fill()
  }
}

fn outline(pen: CanvasRenderingContext2D, points: [Point]) {
  pen.begin_path()
  for point in points { pen.line_to(point.x, point.y) }

  pen.close_path()
}
