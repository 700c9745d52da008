// The streets as the rules see them: which junctions each one joins, and which way it may be
// driven. It's all in whole numbers, and lengths are in centimeters.

pub type Length = Int where 1 <= it <= 1_000_000

pub type JunctionCount = Int where 1 <= it <= 1_000_000

pub data Street { from: Size, to: Size, length: Length }

// A street that flows forward may only be driven from its `from` to its `to`.
pub type Flow = both | forward | backward

// One direction of one street, whether or not it's allowed.
pub data Lane { street: Size, is_forward: Bool }

pub type Network { pub readonly junction_count: JunctionCount, pub readonly streets: List<Street> }
  claim every street in @streets {
    street.from < @junction_count and street.to < @junction_count
  }

// Returns none if a street leads to a junction that isn't there.
pub fn Network.new(junction_count: JunctionCount, take streets: List<Street>) -> Network? {
  if streets.any(street => max(street.from, street.to) >= junction_count) { return none }
  Network { junction_count, streets }
}

pub fn Network.start_of(self, lane: Lane) -> Size {
  require lane.street < @streets.size
  claim never panics

  street = @streets[lane.street]
  if lane.is_forward { street.from } else { street.to }
}

pub fn Network.end_of(self, lane: Lane) -> Size {
  require lane.street < @streets.size
  claim never panics

  street = @streets[lane.street]
  if lane.is_forward { street.to } else { street.from }
}

pub fn Network.length_of(self, lane: Lane) -> Length {
  require lane.street < @streets.size
  claim never panics

  @streets[lane.street].length
}

pub fn Network.all_two_way(self) -> List<Flow> { List.filled(@streets.size, Flow.both) }

pub fn Lane.reversed(self) -> Lane { Lane { street: @street, is_forward: not @is_forward } }

// The flow that allows this lane alone.
pub fn Lane.flow(self) -> Flow {
  if @is_forward { :forward } else { :backward }
}

// The rules' claims are written with the functions above, so this says what those have to mean.
pub proof fn lanes_run_as_named(network: Network, street: Size) {
  spec (forward, backward) = (Lane { street, is_forward: true }, Lane { street, is_forward: false })

  require street < network.streets.size

  spec ends = network.streets[street]
  claim network.start_of(forward) == ends.from == network.end_of(backward)
  claim network.end_of(forward) == ends.to == network.start_of(backward)
  claim network.length_of(forward) == ends.length == network.length_of(backward)
  claim forward.flow() == :forward and backward.flow() == :backward
}

// Whether a car may enter the lane. `flows` has a flow for each street.
pub fn Lane.is_open(self, flows: [Flow]) -> Bool {
  claim result == (@street < flows.size and (flows[@street] == :both or flows[@street] == @flow()))

  match flows.get(@street) else return false {
    :both => true
    :forward => @is_forward
    :backward => not @is_forward
  }
}

// A door, which is `along` from its street's `from`.
pub data Address { street: Size, along: Size }

// How far a door is from the start of one of its street's lanes.
pub fn Network.along(self, lane: Lane, door: Address) -> Int {
  if lane.is_forward { door.along } else { @length_of(lane) - door.along }
}

// Both lanes of every street.
pub fn Network.lanes(self) -> List<Lane> {
  List.filled_by(@streets.size * 2, i => Lane { street: i / 2, is_forward: i % 2 == 0 })
}
