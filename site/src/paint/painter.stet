// Draws a town. A Painter holds all that lives on the GPU, so it's made again if that's lost.
import browser
import gpu
import graphics { Frame, Texture }
import shading { Camera2d, Rgb, black, exp, transparent }
import ../town/town { Town }
import ../town/scenery { Fixture }
import ./ground
import ./roofs { Roof }
import ./sight { Sight }

pub type Painter { survey: Texture, fixtures: gpu.Buffer<Fixture>, roofs: gpu.Buffer<Roof> }

pub fn Painter.new(town: Town) -> Painter {
  Painter {
    survey: ground.survey(town),
    fixtures: gpu.Buffer.of(town.fixtures),
    roofs: gpu.Buffer.of(town.houses.map(house => Roof { plot: house.plot })),
  }
}

pub fn Painter.draw(self, canvas: HTMLCanvasElement, camera: Camera2d, time: F32) {
  var frame = Frame.new(canvas)
  sight = Sight { camera, pixel: camera.size.y / F32(frame.height), time }
  scene = frame.render_to_texture(frame.width, frame.height, transparent, (edit pass) => {
    pass.camera = camera
    pass.fill(pixel => ground.color_at(pixel.position_2d(), @survey, sight))
    roofs.draw(edit pass, @roofs, @fixtures, @survey, sight)
  })

  frame.render_to_screen(black, (edit pass) => pass.fill(pixel => {
    vignette = 1.2 - (pixel.uv - 0.5).length_squared() * 1.1
    (pixel.sample(scene, pixel.uv).rgb() * vignette).map(develop)
  }))
}

// Lets bright lights fade gently to white, as they do on film.
fn develop(light: F32) -> F32 { 1 - exp(-light * 1.25) }
