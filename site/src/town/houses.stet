// The houses, which stand shoulder to shoulder along both sides of each street.
import random { Rng }
import shading { vec2 }
import ../rules/network { Address }
import ./shapes { Plot, Pose }
import ./site { Site }
import ./town { Road, half_width }

// `number` is odd on one side of the street, and even on the other.
pub data House { plot: Plot, door: Address, number: Int }

pub fn build(edit site: Site, edit rng: Rng, roads: [Road]) -> List<House> {
  var houses = List<House>()
  for street, road in roads {
    if road.is_bridge { continue }
    houses.append(build_row(edit site, edit rng, street, road, 1))
    houses.append(build_row(edit site, edit rng, street, road, 2))
  }

  houses
}

fn build_row(
  edit site: Site,
  edit rng: Rng,
  street: Size,
  road: Road,
  first_number: Int,
) -> List<House> {
  side: F32 = if first_number % 2 == 0 { 1 } else { -1 }
  length = road.path.length()
  var row = List<House>(), along: F32 = 0
  while along < length - 5 {
    frontage = 7.5 + F32(rng.float()) * 5.5
    share = min((along + frontage / 2) / length, 0.97)
    plot = fit(edit site, road.path.pose(share), side, frontage, 10.5 + F32(rng.float()) * 6) else {
      along += 1.5
      continue
    }

    door = Address { street, along: (share * length * 100).to_int_clamped(0, 1_000_000) }
    row.push(House { plot, door, number: first_number + row.size * 2 })
    along += frontage
  }

  row
}

// Takes a plot beside the street, or a shallower one if that's all there's room for.
fn fit(edit site: Site, pose: Pose, side: F32, frontage: F32, wanted_depth: F32) -> Plot? {
  for depth in [wanted_depth, 8] {
    center = pose.beside(side * (half_width + 1.2 + depth / 2))
    plot = Plot { center, axis: pose.heading * side, half: vec2(frontage, depth) / 2 }
    if site.try_to_take(plot) { return plot }
  }

  none
}
