// Sources of random numbers that a user might supply.
import random { Rng }

pub type Source = bits(Bits) | congruential(Congruential)

// The bits in `mask` are random, and the others are always those of `rest`.
pub data Bits { rng: Rng, mask: u64, rest: u64 = 0 }

pub data Congruential { multiplier: i128, increment: i128, modulus: i128, last: i128 = 1 }

pub fn Source.next(edit self) -> u64 {
  match edit self {
    :bits(bits) => (bits.rng.next() & bits.mask) | (bits.rest & ~bits.mask)
    :congruential(generator) => {
      generator.last =
        (generator.multiplier * generator.last + generator.increment) % generator.modulus
      u64(generator.last)
    }
  }
}

pub type Common = all_bits | scaled_float | top_16 | bottom_16 | congruential_64 | congruential_32

pub fn Common.source(self) -> Source {
  rng = random.new(7)
  match self {
    :all_bits => :bits(Bits { rng, mask: 0xffff_ffff_ffff_ffff })
    :scaled_float => :bits(Bits { rng, mask: 0xffff_ffff_ffff_f800 })
    :top_16 => :bits(Bits { rng, mask: 0xffff_0000_0000_0000 })
    :bottom_16 => :bits(Bits { rng, mask: 0xffff })
    :congruential_64 => :congruential(Congruential {
      multiplier: 6364136223846793005,
      increment: 1442695040888963407,
      modulus: 1 << 64,
    })
    :congruential_32 =>
      :congruential(Congruential { multiplier: 1664525, increment: 1013904223, modulus: 1 << 32 })
  }
}

// Describes a source that has to serve as well as a good one, for a test to generate.
pub type Adequate = sixteen_bits(Shift, u64) | full_period(Modulus, u32, u32)

pub type Shift = Int where 0 <= it <= 48

// `step` is a multiple of each of the value's prime factors, and of 4 if the value is.
pub table Modulus | value: i128    | step: i128 {
  two_to_32       | 1 << 32        | 4
  two_to_48       | 1 << 48        | 4
  two_to_64       | 1 << 64        | 4
  three_to_21     | 10_460_353_203 | 3
  ten_to_10       | 10_000_000_000 | 20
}

pub fn Adequate.source(self, seed: u64) -> Source {
  match self {
    :sixteen_bits(shift, rest) =>
      :bits(Bits { rng: random.new(seed), mask: u64(0xffff) << shift, rest })

    // The period is full by the Hull-Dobell theorem, even for a mere counter.
    :full_period(modulus, a, c) => :congruential(Congruential {
      multiplier: 1 + modulus.step * i128(a),
      increment: 1 + modulus.step * i128(c),
      modulus: modulus.value,
      last: i128(seed),
    })
  }
}
