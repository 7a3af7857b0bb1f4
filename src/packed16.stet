// The packing of the search that skips states: a time in the high bits, and below it the place that
// it comes from. With no breaks to count, that fits in half the bits, for any time up to
// `too_long`.
//
// The full search has another layout, so call these by the module's name.
import ./limits { Span, too_long }
import ./packed32

pub type Packed16 = u16

const place_bits = 5

// These give the layout in plain arithmetic, for claims. The shifts below are held to them.
pub spec fn of(time: Int, place: Int) -> Int { 32 * time + place }
pub spec fn time_in(packed: Int) -> Int { packed / 32 }
pub spec fn place_in(packed: Int) -> Int { packed % 32 }

// Adding this to a packed time leaves its place alone.
pub spec fn delay(minutes: Int) -> Int { of(minutes, 0) }

// The other layout only adds two low bits, for the breaks. These drop them, and put them back as 0.
pub spec fn from_packed32(packed: Int) -> Int { packed / 4 }
pub spec fn to_packed32(packed: Int) -> Int { 4 * packed }

pub spec fn unreached() -> Int { from_packed32(packed32.unreached) }

pub inline fn pack(time: Span, place: u16) -> Packed16 {
  require place < 1 << place_bits
  claim time_of(result) == time and place_of(result) == place
  claim result == of(time, place)

  (time << place_bits) | place
}

pub inline fn time_of(packed: Packed16) -> u16 { packed >> place_bits }
pub inline fn place_of(packed: Packed16) -> u16 { packed & ((1 << place_bits) - 1) }

// The same time, which comes from another place.
pub inline fn with_place(packed: Packed16, place: u16) -> Packed16 {
  require place < 1 << place_bits
  claim time_of(result) == time_of(packed) and place_of(result) == place
  claim result == of(time_in(packed), place)

  (packed >> place_bits << place_bits) | place
}

// A trip is packed with a place of 0. A sum that doesn't fit is later than any day ends.
pub inline fn after_trip(departure: Packed16, trip: Packed16) -> Packed16 {
  spec arrives = time_of(departure) + time_of(trip)
  claim if place_of(trip) == 0 and arrives <= too_long {
    time_of(result) == arrives and place_of(result) == place_of(departure)
  }

  claim if arrives > too_long { time_of(result) > too_long }

  departure.saturating_add(trip)
}
