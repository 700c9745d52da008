// The page: it finds a GPU, and has the town drawn on each frame.
import browser
import gpu
import graphics
import shading { vec2 }
import ./paint/painter { Painter }
import ./town/town { Town }
import ./viewport { Viewport }

var screen: HTMLCanvasElement? = none
var has_gpu: Bool? = none

// A browser may take its GPU away, as after a long sleep, and then have none for a while.
task find_gpu {
  loop {
    @has_gpu = await gpu.start()
    if @has_gpu == true {
      await gpu.lost()
      @has_gpu = none
    }

    await sleep(2s)
  }
}

task play {
  run while @has_gpu == true and @screen is some(canvas)

  painter = Painter(Town(1))
  loop {
    now = await Window.next_frame()
    graphics.resize_to_display(canvas)
    (width, height) = Window.size()
    viewport = Viewport { size: vec2(F32(max(width, 1)), F32(max(height, 1))) }
    painter.draw(canvas, viewport.camera(), F32(now / 1000.0))
  }
}

view Page() {
  <main>
    <canvas
      role="img"
      aria-label="An old town at night, seen from above."
      on.mount={@screen = element}
    ></canvas>
    if @has_gpu == false { <p>"This page needs WebGPU."</p> }
  </main>
}
