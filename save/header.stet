// All that a save says of a world, apart from its cells.

import ../bits/dice { Chance }
import ../map/tiling { Extent }
import ../tick/rules { Rules, Speed, Wind }

pub data Header { width: Extent, height: Extent, seed: u64, ticks: Size, wind: Wind, rules: Rules }

// It takes twelve words.
pub const size = 96

// No game steps this many ticks. It's half of what the count can hold, so that a forged one can't
// overflow in a later step or forecast.
pub const most_ticks = 1 << 55

// A change save knows its base by this header, so that a game can tune the base's wind and rules.
// The numbers are part of the format, and have to stay as they are if the defaults change.
pub fn Header.untuned(self) -> Header {
  Header {
    ..self,
    wind: Wind { east: 0.0, south: 0.0 },
    rules: Rules {
      spread: 0.1,
      burn: 0.25,
      smoke_fade: 0.125,
      regrowth: 0.02,
      embers: 0.0005,
      ember_reach: 32,
    },
  }
}

pub fn encode(header: Header) -> List<u8> {
  claim result.size == size
  claim decode(result) == if header.ticks <= most_ticks { some(header) } else { none }

  Header { width, height, seed, ticks, wind, rules } = header
  words = [
    u64(width),
    u64(height),
    seed,
    u64(ticks),
    bits_of(wind.east),
    bits_of(wind.south),
    bits_of(rules.spread),
    bits_of(rules.burn),
    bits_of(rules.smoke_fade),
    bits_of(rules.regrowth),
    bits_of(rules.embers),
    u64(rules.ember_reach),
  ]

  var bytes = List<u8>()
  for done, word in words {
    invariant bytes.size == 8 * done and every k in 0..done { bytes.load_le64(8 * k) == words[k] }

    bytes.put_le64(word)
  }

  bytes
}

// Worlds that differ only in the sign of a zero are equal, so they have to give the same bytes.
fn bits_of(number: F64) -> u64 {
  if number == 0.0 { 0 } else { number.bits() }
}

// Returns none if any number is out of its range.
pub fn decode(bytes: [u8]) -> Header? {
  require bytes.size == size

  ticks = try Size.of(bytes.load_le64(24))
  if ticks > most_ticks { return none }
  Header {
    width: try Extent.of(bytes.load_le64(0)),
    height: try Extent.of(bytes.load_le64(8)),
    seed: bytes.load_le64(16),
    ticks,
    wind: Wind {
      east: try Speed.of(float_at(bytes, 32)),
      south: try Speed.of(float_at(bytes, 40)),
    },
    rules: Rules {
      spread: try Chance.of(float_at(bytes, 48)),
      burn: try Chance.of(float_at(bytes, 56)),
      smoke_fade: try Chance.of(float_at(bytes, 64)),
      regrowth: try Chance.of(float_at(bytes, 72)),
      embers: try Chance.of(float_at(bytes, 80)),
      ember_reach: try Size.of(bytes.load_le64(88)),
    },
  }
}

inline fn float_at(bytes: [u8], at: Size) -> F64 { F64.from_bits(bytes.load_le64(at)) }
