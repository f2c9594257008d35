// The canvas that shows the board.
import browser
import ./picture
import ./studio

pub view Easel() {
  var canvas: HTMLCanvasElement? = none
  var pixels = 0.0

  fn watch(element: HTMLCanvasElement) {
    @canvas = element
    ResizeObserver(_ => @pixels = F64(element.client_width) * window.device_pixel_ratio)
      .observe(element)
  }

  task repaint {
    restart on @pixels, studio.plan

    pen = picture.prepare(@canvas else return, @pixels) else return
    for planned in studio.plan.strands { picture.paint_strand(pen, planned) }
  }

  <canvas
    id="board"
    role="img"
    aria-label="The beading board, with {studio.plan.strands.size.with_noun("strand", "strands")}"
    on.mount={watch(element)}
  ></canvas>
}
