// What the streets are called.
import ./town { Town }

// The two lists' lengths have no common factor, so a name only comes round again after 287 streets.
const first_words: List<Text> = [
  "Tanners'", "Candle", "Goose", "Salt", "Friars'", "Pepper", "Bell", "Weavers'", "Crooked",
  "Honey", "Pilgrim", "Eel", "Coopers'", "Lantern", "Plum", "Bishop's", "Needle", "Malt", "Swan",
  "Dyers'", "Well", "Cinder", "Maiden", "Glovers'", "Rook", "Saffron", "Anchor", "Widow's", "Flax",
  "Cat", "Masons'", "Vine", "Penny", "Hatters'", "Thistle", "Angel", "Barley", "Ropers'", "Owl",
  "Mustard", "Fiddlers'",
]

const last_words: List<Text> = ["Row", "Lane", "Street", "Wynd", "Alley", "Walk", "Way"]

pub fn street_name(town: Town, street: Size) -> Text {
  turn = street + town.seed * 17
  last = if town.roads[street].is_bridge {
    "Bridge"
  } else {
    last_words[turn.floor_mod(last_words.size)][..]
  }

  "{first_words[turn.floor_mod(first_words.size)]} {last}"
}

pub fn address_of(town: Town, house: Size) -> Text {
  "{town.houses[house].number} {street_name(town, town.houses[house].door.street)}"
}
