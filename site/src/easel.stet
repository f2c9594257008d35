// The canvas that shows the board, and the pointer that draws on it.
import browser
import ./board
import ./curve { Point }
import ./draft { Sketch }
import ./gesture { Gesture, Position }
import ./guides
import ./how_many_entry
import ./picture
import ./studio

// Only the pointer that began a gesture can continue it.
data Held { pointer: Int, gesture: Gesture }

var held: Held? = none

// A strand ripples from its middle when it's drawn or selected, or gets another rule.
const ripple_milliseconds = 600.0
var ripple = 1.0

task run_ripple {
  restart on studio.design.focus, studio.design.pattern

  @ripple = 1.0
  if studio.selected is none or Window.matches_media("(prefers-reduced-motion: reduce)") { return }
  began = await Window.next_frame()
  @ripple = 0.0
  while @ripple < 1.0 {
    now = await Window.next_frame()
    @ripple = min(1.0, (now - began) / ripple_milliseconds)
  }
}

fn sketch_of_stroke() -> Sketch? {
  pressed = try @held
  drawn = try pressed.gesture.drawn()
  drawn.sketch(try studio.design.pattern?.rule, studio.plan.spare)
}

fn position_of(event: PointerEvent) -> Position {
  scale = board.width / event.width
  Position {
    on_board: Point { x: event.x * scale, y: event.y * scale },
    in_window: Point { x: event.client_x, y: event.client_y },
  }
}

// How near a press has to be to count, in millimeters. A finger needs more room on a small board.
fn reach_of(event: PointerEvent) -> F64 { max(8.0, 24.0 * board.width / event.width) }

fn press(event: PointerEvent) {
  if event.button != 0 or (@held is some(held) and held.pointer != event.id) { return }

  // A finger, unlike a mouse, leaves the focus in a field, and a tap may take that field away. A
  // press here acts before it's a click, so a number that she has typed can't wait for one.
  if document.active_element is some(focused) { focused.blur() }
  how_many_entry.apply_typed_number()
  @held = Held {
    pointer: event.id,
    gesture: Gesture(position_of(event), event.touch, studio.design.loose_row(), reach_of(event)),
  }
}

fn drag(event: PointerEvent) {
  if edit @held is some(held) and held.pointer == event.id {
    held.gesture.follow(position_of(event))
  }
}

fn release(event: PointerEvent) {
  Held { pointer, gesture } = copy @held else return
  if pointer != event.id { return }
  @held = none
  if gesture.drawn() is some(drawn) {
    studio.draw(drawn.stroke)
  } else {
    studio.tap(gesture.tapped_at(position_of(event)))
  }
}

// Drops the stroke that's being drawn, and returns false if there's none.
pub fn abandon_stroke() -> ignorable Bool { @held.take() is not none }

// The backdrop has the cloth and every strand but the selected one. It's only painted when the
// design changes, so that a full board doesn't slow a stroke down.
fn paint_backdrop(backdrop: HTMLCanvasElement, css_width: F64) {
  pen = picture.prepare(backdrop, css_width * window.device_pixel_ratio) else return
  picture.paint_cloth(pen)
  for planned in studio.plan.strands {
    if studio.design.focus != :strand(planned.strand.id) { picture.paint_strand(pen, planned) }
  }
}

fn paint_board(canvas: HTMLCanvasElement, backdrop: HTMLCanvasElement, css_width: F64) {
  pen = picture.prepare(canvas, F64(backdrop.width)) else return
  pen.save()
  pen.reset_transform()
  pen.draw_image(backdrop, 0, 0)
  pen.restore()

  stroke = sketch_of_stroke()
  if studio.selected is some(planned) {
    if stroke is none { guides.paint_halo(pen, planned) }
    picture.paint_strand(pen, planned, ripple: @ripple)
    if stroke is none { guides.mark_substitutes(pen, planned) }
  }

  if stroke is some(sketch) {
    guides.paint_sketch(pen, sketch)
  } else if studio.design.loose_row() is some(row) {
    guides.paint_sketch(pen, draft.sketch_row(row, studio.design.loose_beads(), studio.plan.loose))
    guides.paint_invitation(pen, row, board.width / css_width)
  }
}

pub view Easel() {
  var canvas: HTMLCanvasElement? = none
  var backdrop = document.create_element("canvas")
  var backdrops_painted = 0
  var css_width = 0.0
  var is_zoomed = false

  fn watch(element: HTMLCanvasElement) {
    @canvas = element
    abandon_stroke()
    ResizeObserver(_ => @css_width = F64(element.client_width)).observe(element)
    viewport = window.visual_viewport else return
    @is_zoomed = viewport.scale > 1.0
    viewport.on_resize(_ => @is_zoomed = viewport.scale > 1.0)
  }

  task repaint_backdrop {
    run while @css_width > 0.0
    restart on @css_width, studio.design

    paint_backdrop(@backdrop, @css_width)
    @backdrops_painted += 1
  }

  task repaint_board {
    run while @css_width > 0.0
    restart on @backdrops_painted, @held, @ripple

    paint_board(@canvas else return, @backdrop, @css_width)
  }

  <canvas
    id="board"
    class.zoomed={@is_zoomed}
    role="img"
    aria-label="The beading board, with {studio.plan.strands.size.with_noun("strand", "strands")}"
    on.mount={watch(element)}
    on.pointerdown={press(event)}
    on.pointermove={drag(event)}
    on.pointerup={release(event)}
    on.pointercancel={if @held?.pointer == event.id { abandon_stroke() }}
  ></canvas>
}
