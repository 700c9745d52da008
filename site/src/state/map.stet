// How the map is zoomed and panned. It leaves extra/zoomable's `Zoomable`, which enlarges finished
// markup and takes a one-finger drag for panning. Here that drag is the stroke, and the town has to
// be redrawn sharp at each zoom.
import shading { vec2 }
import extra/gestures { Motion }
import ../town/town { Town }
import ../viewport { Viewport }

pub var viewport = Viewport {}

pub fn fit_town(town: Town) { @viewport.make_room_for(town) }

pub fn fit_window() {
  (width, height) = Window.size()
  size = vec2(F32(max(width, 1)), F32(max(height, 1)))
  if size != @viewport.size { @viewport.resize(size) }
}

pub fn follow(motion: Motion) { @viewport.follow(motion) }
pub fn zoom_by(factor: F64) { @viewport.zoom_by(factor) }
