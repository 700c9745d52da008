// The places that people drive to. Each is one of the houses.
import random { Rng }
import shading { Vec2 }
import ./houses { House }
import ./land { Land }
import ./layout { castle_center, hamlet_center }

pub data Errand { name: Text, house: Size }

const shops: List<Text> = [
  "bakery", "school", "library", "tavern", "pharmacy", "theater", "post office", "bathhouse",
  "grocer", "cinema", "bank", "clinic", "bookshop",
]

// There's one in each district that has a single way in, and the rest are spread through the town.
pub fn choose(edit rng: Rng, land: Land, houses: [House]) -> List<Errand> {
  var errands: List<Errand> = [
    Errand { name: "minster", house: nearest(houses, land.bend(Vec2.zero())) },
    Errand { name: "castle", house: nearest(houses, land.bend(castle_center)) },
    Errand { name: "mill", house: nearest(houses, land.bend(hamlet_center)) },
  ]

  for name in shops {
    var candidates = List<Size>()
    for _ in 0..6 { candidates.push(rng.below(houses.size)) }
    house = candidates.max_by(candidate => room_at(houses, errands, candidate))
      else panic("there are six")
    errands.push(Errand { name, house })
  }

  errands
}

fn nearest(houses: [House], to: Vec2) -> Size {
  List.filled_by(houses.size, i => i).min_by(i => (houses[i].plot.center - to).length())
    else panic("a town has houses")
}

// The distance from a house to the nearest errand.
fn room_at(houses: [House], errands: [Errand], house: Size) -> F32 {
  at = houses[house].plot.center
  errands.map(errand => (houses[errand.house].plot.center - at).length()).min() else 0
}
