// What a tap is meant for.
import shading { Vec2 }
import ./plan/wishes { Wish }
import ./town/town { Town }

// How near to a street or a house a tap has to be, in meters.
const reach: F32 = 6.5

pub type Target = stroked_street(Size) | house(Size) | nothing

// A tap that's right on a roof is for that house, however near a stroked street is.
pub fn find(town: Town, wishes: [Wish], at: Vec2) -> Target {
  if town.house_near(at, 0) is some(house) { return :house(house) }

  if town.street_near(at, reach) is some((street, _))
      and wishes.any(wish => wish.lane.street == street) {
    return :stroked_street(street)
  }

  :house(town.house_near(at, reach) else return :nothing)
}
