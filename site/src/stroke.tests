import shading { sign, vec2 }
import ./plan/avenues

fn stroke_through(town: Town, points: [Vec2]) -> List<Lane> {
  var stroke = Stroke(points[0])
  for point in points { stroke.extend(town, point) }
  stroke.lanes(town)
}

test "a flick along any street, either way, is read as just that lane" {
  town = Town(1)
  for lane in town.network.lanes() {
    expect stroke_through(town, [town.pose(lane, 0.3).at, town.pose(lane, 0.8).at]) == [lane]
  }
}

test "an unsteady stroke down an avenue takes all of it, and none of its side streets" {
  town = Town(1)
  avenue = avenues.find(town)[0]
  points = avenue.flat_map(
    lane => [
      town.pose(lane, 0.1).beside(2),
      town.pose(lane, 0.6).beside(-3),
      town.pose(lane, 1).at,
    ].map(at => at)
  )
  expect stroke_through(town, points) == avenue
}

test "a stroke across a street, there and back along it, or in a field asks for nothing" {
  town = Town(1)
  path = town.roads[3].path
  expect stroke_through(town, [path.pose(0.5).beside(-12), path.pose(0.5).beside(12)]).is_empty()
  expect stroke_through(town, [path.pose(0.2).at, path.pose(0.8).at, path.pose(0.2).at]).is_empty()
  expect stroke_through(town, [vec2(300, 380), vec2(500, 380)]).is_empty()
}

test "any street can be stroked with the keyboard, whose steps go only across or down" {
  town = Town(1)
  for lane in town.network.lanes() {
    var points: List<Vec2> = [town.pose(lane, 0.1).at]
    for share in [F32(0.3), 0.5, 0.7, 0.9] {
      loop {
        pen = copy points[points.size - 1]
        left = town.pose(lane, share).at - pen
        if max(left.x.abs(), left.y.abs()) < 3 { break }
        step = if left.x.abs() > left.y.abs() {
          vec2(sign(left.x), 0)
        } else {
          vec2(0, sign(left.y))
        }

        points.push(pen + step * 5.6)
      }
    }

    expect stroke_through(town, points) == [lane]
  }
}

type Moves = List<(i8, i8)> where 1 <= it.size <= 12

// The places that a pointer passes. Each of its moves is a whole number of pixels of this size.
fn wander(start: Vec2, moves: Moves, pixel: F32) -> List<Vec2> {
  var places: List<Vec2> = [start]
  for (x, y) in moves {
    places.push(places[places.size - 1] + vec2(F32(x), F32(y)) * pixel)
  }

  places
}

// The same line, by a pointer that's heard from this many times as often.
fn in_pieces(places: [Vec2], count: Size) -> List<Vec2> {
  List.filled_by((places.size - 1) * count + 1, i => {
    places[i / count].mix(places[i.ceil_div(count)], F32(i % count) / F32(count))
  })
}

test "a stroke that's retraced exactly asks for nothing, at any speed" (pick: u8, moves: Moves) {
  set_time_limit(120s)
  town = Town(1)
  start = town.roads[Int(pick) % town.roads.size].path.pose(0.5).at
  for pixel in [F32(0.1), 1.25, 3] {
    out = wander(start, moves, pixel)
    for (going, coming) in [(1, 1), (1, 7), (3, 1)] {
      expect stroke_through(town, in_pieces(out, going) + in_pieces(out, coming).reversed()) == []
    }
  }
}

test "a long way across town that's retraced leaves no street over" {
  town = Town(1)
  start = town.roads[97].path.pose(0.5).at
  for pixel in [F32(1.25), 3] {
    out = wander(start, [(111, -98), (1, 0)], pixel)
    expect stroke_through(town, out + out.reversed()) == []
  }
}

test "a stroke keeps just its street, whatever is added and retraced" (pick: u8, moves: Moves) {
  set_time_limit(120s)
  town = Town(1)
  lane = town.network.lanes()[pick]
  for pixel in [F32(0.1), 1.25, 3] {
    added = wander(town.pose(lane, 0.9).at, moves, pixel)
    expect stroke_through(town, [town.pose(lane, 0.1).at] + added + added.reversed()) == [lane]
  }
}

// Nine meters are three pixels on a phone.
test "along any street, a stroke that comes back to within nine meters asks for nothing" {
  set_time_limit(120s)
  town = Town(1)
  for lane in town.network.lanes() {
    (start, end) = (town.pose(lane, 0.2), town.pose(lane, 0.8).at)
    for miss in [F32(-9), -6, 6, 9] {
      expect stroke_through(town, [start.at, end, start.beside(1) + start.heading * miss]) == []
    }
  }
}

test "a short flick may slip back by five meters, however it came to its street" {
  town = Town(1)
  start = town.pose(Lane { street: 52, is_forward: true }, 0.3)
  approach = each(List<Vec2>(), [start.beside(20)])
  end = start.at + start.heading * 24
  for (slip, count) in [(F32(0), 1), (4.9, 1), (5.1, 0)] {
    points = approach + [start.at, end, end - start.heading * slip]
    for pieces in [1, 10] {
      expect stroke_through(town, in_pieces(points, pieces)).size == count
    }
  }
}
