// Keeps the canvas as sharp as the screen, and the empty fridge ready to copy onto it.
import browser
import ../rules/fridge { Layout }
import ./cabinet
import ./paper { Pen }

pub type Easel { pub readonly pen: Pen, backdrop: Pen, painted: (Layout, Int)? = none }

pub fn Easel.on(canvas: HTMLCanvasElement) -> Easel? {
  spare = document.create_element("canvas")
  Easel { pen: try canvas.get_context("2d"), backdrop: try spare.get_context("2d") }
}

// Wipes the picture back to the empty fridge.
pub fn Easel.begin_frame(edit self, layout: Layout) {
  width = (F64(@pen.canvas.client_width) * window.device_pixel_ratio).to_int_clamped(200, 1880)
  scale = F64(width) / F64(fridge.width)
  if @needs_painting(layout, width) {
    for canvas in [@pen.canvas, @backdrop.canvas] {
      canvas.width = width
      canvas.height = width * fridge.height / fridge.width
    }

    paper.prepare(@backdrop, scale, softness: 6.0)
    cabinet.draw(@backdrop, layout)
    @painted = (layout, width)
  }

  @pen.reset()
  @pen.draw_image(@backdrop.canvas, 0, 0)
  paper.prepare(@pen, scale)
}

// In a graphics reset, the browser loses a canvas for a while, and gives it back blank. That also
// resets its pen, which is how to tell, even if no frame was drawn in between.
fn Easel.needs_painting(self, layout: Layout, width: Int) -> Bool {
  // A browser that can't be asked never loses one.
  is_lost = @backdrop.is_context_lost() catch _ { false }
  not is_lost and (@painted != (layout, width) or not paper.is_prepared(@backdrop))
}
