// Sources of random numbers that a user might supply.
import random { Rng }

pub type Source = bits(Bits) | congruential(Congruential)

// The bits in `mask` are random, and the others are always those of `rest`.
pub data Bits { rng: Rng, mask: u64, rest: u64 = 0 }

pub data Congruential { multiplier: i128, increment: i128, modulus: i128, last: i128 = 1 }

pub fn Source.next(edit self) -> u64 {
  match edit self {
    :bits(bits) => (bits.rng.next() & bits.mask) | (bits.rest & ~bits.mask)
    :congruential(generator) => {
      generator.last =
        (generator.multiplier * generator.last + generator.increment) % generator.modulus
      u64(generator.last)
    }
  }
}

pub type Common = all_bits | scaled_float | top_16 | bottom_16 | congruential_64 | congruential_32

pub fn Common.source(self) -> Source {
  rng = random.new(7)
  match self {
    :all_bits => :bits(Bits { rng, mask: 0xffff_ffff_ffff_ffff })
    :scaled_float => :bits(Bits { rng, mask: 0xffff_ffff_ffff_f800 })
    :top_16 => :bits(Bits { rng, mask: 0xffff_0000_0000_0000 })
    :bottom_16 => :bits(Bits { rng, mask: 0xffff })
    :congruential_64 => :congruential(Congruential {
      multiplier: 6364136223846793005,
      increment: 1442695040888963407,
      modulus: 1 << 64,
    })
    :congruential_32 =>
      :congruential(Congruential { multiplier: 1664525, increment: 1013904223, modulus: 1 << 32 })
  }
}
