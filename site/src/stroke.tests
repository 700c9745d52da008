import shading { sign, vec2 }
import ./plan/avenues

fn stroke_through(town: Town, points: [Vec2]) -> List<Lane> {
  var stroke = Stroke(points[0])
  for point in points { stroke.extend(town, point) }
  stroke.lanes(town)
}

test "a flick along any street, either way, is read as just that lane" {
  town = Town(1)
  for lane in town.network.lanes() {
    expect stroke_through(town, [town.pose(lane, 0.3).at, town.pose(lane, 0.8).at]) == [lane]
  }
}

test "an unsteady stroke down an avenue takes all of it, and none of its side streets" {
  town = Town(1)
  avenue = avenues.find(town)[0]
  points = avenue.flat_map(
    lane => [
      town.pose(lane, 0.1).beside(2),
      town.pose(lane, 0.6).beside(-3),
      town.pose(lane, 1).at,
    ].map(at => at)
  )
  expect stroke_through(town, points) == avenue
}

test "a stroke across a street, there and back along it, or in a field asks for nothing" {
  town = Town(1)
  path = town.roads[3].path
  expect stroke_through(town, [path.pose(0.5).beside(-12), path.pose(0.5).beside(12)]).is_empty()
  expect stroke_through(town, [path.pose(0.2).at, path.pose(0.8).at, path.pose(0.2).at]).is_empty()
  expect stroke_through(town, [vec2(300, 380), vec2(500, 380)]).is_empty()
}

test "any street can be stroked with the keyboard, whose steps go only across or down" {
  town = Town(1)
  for lane in town.network.lanes() {
    var points: List<Vec2> = [town.pose(lane, 0.1).at]
    for share in [F32(0.3), 0.5, 0.7, 0.9] {
      loop {
        pen = copy points[points.size - 1]
        left = town.pose(lane, share).at - pen
        if max(left.x.abs(), left.y.abs()) < 3 { break }
        step = if left.x.abs() > left.y.abs() {
          vec2(sign(left.x), 0)
        } else {
          vec2(0, sign(left.y))
        }

        points.push(pen + step * 5.6)
      }
    }

    expect stroke_through(town, points) == [lane]
  }
}
