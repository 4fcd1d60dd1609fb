// Operations on the bits of a word, with claims that spare their callers' proofs the arithmetic.

pub const all_bits: u32 = 0xffff_ffff

pub spec fn is_set(word: u32, bit: Int) -> Bool {
  opaque

  claim if result { 0 <= bit < 32 and word != 0 }
  claim if word == all_bits { result == (0 <= bit < 32) }

  0 <= bit < 32 and (word >> bit) & 1 == 1
}

pub inline fn lowest(word: u32) -> Int {
  claim if word != 0 { is_set(word, result) }
  claim every bit: u8 {
    if is_set(word, bit) { result <= bit }
  }

  word.trailing_zeros()
}

pub inline fn without_lowest(word: u32) -> u32 {
  claim every bit: u8 {
    is_set(result, bit) == (is_set(word, bit) and bit != lowest(word))
  }

  word & (word - 1)
}

pub inline fn without(word: u32, cleared: u8) -> u32 {
  require cleared < 32
  claim every bit: u8 {
    is_set(result, bit) == (is_set(word, bit) and bit != cleared)
  }

  word & ~(u32(1) << cleared)
}

pub inline fn in_both(a: u32, b: u32) -> u32 {
  claim every bit: u8 { is_set(result, bit) == (is_set(a, bit) and is_set(b, bit)) }

  a & b
}
