// The packing that the full search and the recurrence use: a time in the high bits, and below it
// the stop that it comes from. That origin is a place, and then how many breaks came before its
// visit. So the least of several has the earliest time, and says which state that came from.
//
// The search that skips states has another layout, so call these by the module's name.
import ./day { BreakCount, Place }

pub type Packed32 = u32

// The times have room to spare, so that a trip can be added even to `unreached`.
pub type PackedTime = Int where 0 <= it < 1 << 14

const place_bits = 5
const break_bits = 2
const origin_bits = place_bits + break_bits

// This is later than any day ends.
pub const unreached: Packed32 = 1 << 20

// These give the layout in plain arithmetic, for claims. The shifts below are held to them.
pub spec fn of(time: Int, place: Int, breaks: Int) -> Int { 128 * time + 4 * place + breaks }
pub spec fn time_in(packed: Int) -> Int { packed / 128 }
pub spec fn origin_in(packed: Int) -> Int { packed % 128 }
pub spec fn place_in(packed: Int) -> Int { packed / 4 % 32 }
pub spec fn breaks_in(packed: Int) -> Int { packed % 4 }
pub spec fn retimed(packed: Int, time: Int) -> Int { of(time, 0, 0) + origin_in(packed) }

// Adding this to a packed time leaves its origin alone.
pub spec fn delay(minutes: Int) -> Int { of(minutes, 0, 0) }

pub inline fn pack(time: PackedTime, place: Place, breaks: BreakCount = 0) -> Packed32 {
  claim time_of(result) == time and place_of(result) == place and breaks_of(result) == breaks
  claim result == of(time, place, breaks)

  u32((time << origin_bits) | (place << break_bits) | breaks)
}

pub inline fn time_of(packed: Packed32) -> Int { packed >> origin_bits }
pub inline fn place_of(packed: Packed32) -> Int { (packed >> break_bits) & ((1 << place_bits) - 1) }
pub inline fn breaks_of(packed: Packed32) -> BreakCount { packed & ((1 << break_bits) - 1) }

// Another time, which comes from the same state.
pub inline fn with_time(packed: Packed32, time: PackedTime) -> Packed32 {
  claim result == retimed(packed, time)

  pack(time, 0) + packed % (1 << origin_bits)
}

// The same time, which comes from another state.
pub inline fn with_origin(packed: Packed32, place: Place, breaks: BreakCount) -> Packed32 {
  claim result == of(time_in(packed), place, breaks)

  (packed >> origin_bits << origin_bits) | pack(0, place, breaks)
}

pub proof fn minimum_chooses_both(a: Packed32, b: Packed32) {
  claim time_of(min(a, b)) == min(time_of(a), time_of(b))
  claim if time_of(a) < time_of(b) {
    place_of(min(a, b)) == place_of(a) and breaks_of(min(a, b)) == breaks_of(a)
  }

  claim if time_of(a) == time_of(b) { place_of(min(a, b)) == min(place_of(a), place_of(b)) }
}
