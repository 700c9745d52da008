// Draws a town. A Painter holds all that lives on the GPU, so it's made again if that's lost.
import browser
import gpu
import graphics { Frame, Texture }
import shading { Camera2d, transparent }
import ../game { Game }
import ../town/scenery { Fixture }
import ./cars
import ./film
import ./ground
import ./marks { Marks }
import ./roofs { Roof }
import ./sight { Sight }
import ./trails { Trails }

pub type Painter { survey: Texture, fixtures: gpu.Buffer<Fixture>, trails: Trails }

pub fn Painter.new(game: Game) -> Painter {
  town = game.town
  Painter {
    survey: ground.survey(town),
    fixtures: gpu.Buffer.of(town.fixtures),
    trails: Trails(game.sprites, game.time()),
  }
}

pub fn Painter.draw(
  edit self,
  canvas: HTMLCanvasElement,
  camera: Camera2d,
  game: Game,
  houses: [Roof],
  overlay: Marks,
) {
  @trails.expose(game.sprites, game.time())
  var frame = Frame.new(canvas)
  sight = Sight { camera, pixel: camera.size.y / F32(frame.height), time: game.time() }
  scene = frame.render_to_texture(frame.width, frame.height, transparent, (edit pass) => {
    pass.camera = camera
    pass.fill(pixel => {
      at = pixel.position_2d()
      ground.color_at(at, @survey, sight) + trails.glow_at(@trails.exposure, at)
    })

    cars.draw(edit pass, gpu.Buffer.of(game.sprites), sight)
    roofs.draw(edit pass, gpu.Buffer.of(houses), @fixtures, @survey, sight)
    overlay.draw(edit pass, sight)
  })

  film.develop(frame, scene)
}
