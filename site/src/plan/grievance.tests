import ../tests/helpers/first_town { west_lane }

test "a household complains of the errand that grew most" {
  town = Town(1)
  var council = Council(town)
  expect Grievance(town, council, 500).complaint().ends_with("m, as it always was.")

  council.grant(town, [west_lane], :you)
  grievance = Grievance(town, council, 500)
  (home, door) = (town.houses[500].door, town.door_of(grievance.errand))
  now = council.plan.routes.round_trip(home, door) / 100
  before = council.two_way.round_trip(home, door) / 100
  expect now - before > council.plan.detours[500] > 0
  expect grievance.complaint()
    == "To the {grievance.errand.name} and back is {now.with_commas()} m. It used to be {before.with_commas()} m."
}
