// The figures on the page, and where their lines can break.
import test_tabs { BrowserTab, css, wait }
import ../../rules/samples { forward }
import ../../town/town { Town }
import ../helpers/first_town { game_after, onto_isle, west_lane }
import ../helpers/on_page { average_detour, flick, open_quiet_town, open_town, tap, words }

with test_tabs

test "the card for 16 Bell Alley keeps each figure on a line with its unit" {
  set_time_limit(480s)
  (tab, town) = (open_town(), Town(1))
  flick(tab, town, west_lane)
  tap(tab, town.houses[500].plot.center)
  expect tab.has_text(css(".household"), "is 913\u{a0}m. It used to be 221\u{a0}m.")
}

// The words on the page that follow a figure, and could be parted from it by a line's end.
fn loose_units(tab: BrowserTab) -> List<Text> {
  words = tab.screen().split(' ').map(word => Text(word))
  var loose = List<Text>()
  for i in 1..words.size {
    follows_figure = words[i - 1].bytes.last() is some('0'..='9')
    if follows_figure and words[i].bytes.first() is some('a'..='z') { loose.push(words[i]) }
  }

  loose
}

test "no figure anywhere on the page can be parted from its unit" {
  set_time_limit(480s)
  (tab, town) = (open_town(), Town(1))
  tap(tab, town.houses[500].plot.center)
  expect tab.has_text(css(".household"), "as it always was")
  two_way = loose_units(tab)

  flick(tab, town, west_lane)
  flick(tab, town, onto_isle)
  expect tab.has_text(css(".household"), "It used to be") and tab.has_text(css(".toast"), "houses")
  expect two_way + loose_units(tab) == []
}

test "the figures count trips, creeping cars, speed and the average detour" {
  set_time_limit(480s)
  tab = open_town()
  wait(9.9s)
  var twin = game_after(9.9)
  [trips, creeping, speed, detour] = tab.texts(css(".figures dd")) else panic("there are four")
  expect tab.texts(css(".figures dt"))
    == ["Trips made", "Cars creeping", "Average speed", "Average detour"]
  expect ((trips.to_int() else -99) - twin.traffic.trips).abs() <= 2 < twin.traffic.trips
  expect ((creeping.to_int() else -99) - twin.traffic.creeping()).abs() <= 10
  expect speed == "{twin.traffic.average_speed().to_fixed(0)} km/h" and detour == "0 m"

  flick(tab, twin.town, west_lane)
  twin.propose([west_lane], :you)
  expect average_detour(tab) == "{twin.council.plan.detours.sum() / twin.town.houses.size} m"
}

test "the detour to beat is the best so far, even once that's been undone" {
  set_time_limit(480s)
  (tab, town) = (open_quiet_town(), Town(1))
  for lane in [west_lane, forward(40)] { flick(tab, town, lane) }
  expect words(tab)[0] == "Average detour went from 515 m to 502 m."
  tab.click("Undo")
  expect average_detour(tab) == "515 m"
  expect tab.texts(css(".heading"))[0].contains("beat an average detour of 502 m.")
}
