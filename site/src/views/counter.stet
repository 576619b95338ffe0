// The canvas on which the rice is poured.
import browser
import ../animation
import ../game
import ../holding
import ../paint/scene { paint_scene }
import ../paint/stage { Stage }

data CanvasSize { width: F64, height: F64 }

pub view Counter() {
  var canvas: HTMLCanvasElement? = none
  var size = CanvasSize { width: 0.0, height: 0.0 }

  fn watch(element: HTMLCanvasElement) {
    @canvas = element
    ResizeObserver(_ => @size = size_of(element)).observe(element)
  }

  task repaint {
    restart on @size, game.round, game.march, animation.tilt

    if @canvas is some(canvas) and @size.height > 0.0 { paint(canvas, @size) }
  }

  <div class="counter">
    <canvas
      id="squares"
      role="img"
      aria-label="The clerk’s square, with {game.round.order.request.shown} grains, and yours"
      on.mount={watch(element)}
      on.contextmenu.prevent={}
      on.pointerdown={holding.press_pointer(event, :pouring)}
      // This keeps hold of a pointer that strays, until it's let go.
      on.pointermove={}
      on.pointerup={holding.release_pointer(event)}
      on.pointercancel={holding.release_pointer(event)}
    ></canvas>
  </div>
}

fn size_of(canvas: HTMLCanvasElement) -> CanvasSize {
  CanvasSize { width: F64(canvas.client_width), height: F64(canvas.client_height) }
}

// Gives the canvas one pixel for each of the screen's, so that small grains stay sharp.
fn fit_pixels(canvas: HTMLCanvasElement, size: CanvasSize, pixel_ratio: F64) {
  width = (size.width * pixel_ratio).round().to_int_clamped(0, 16_000)
  height = (size.height * pixel_ratio).round().to_int_clamped(0, 16_000)
  if canvas.width != width { canvas.width = width }
  if canvas.height != height { canvas.height = height }
}

fn paint(canvas: HTMLCanvasElement, size: CanvasSize) {
  claim after fit_pixels returned _ { paint_scene called }

  pen = canvas.get_context("2d") else return
  pixel_ratio = window.device_pixel_ratio
  fit_pixels(canvas, size, pixel_ratio)
  pen.set_transform(pixel_ratio, 0, 0, pixel_ratio, 0, 0)
  pen.clear_rect(0, 0, size.width, size.height)
  stage = Stage.fit(size.width, size.height, game.round.order.look)
  paint_scene(pen, stage, game.round, game.march, animation.tilt)
}
