// Binary numbers with a row of bits for each digit, so that one instruction works on 512 of them.
import ./replies { Bits, group_size, is_on, keep_lanes, no_bits, tile_lanes }

// The number in one lane. The lowest digit comes first.
pub spec fn number(digits: [Bits], lane: Int) -> Int {
  claim 0 <= result < capacity(digits.size)

  if digits.size == 0 { 0 } else { Int(is_on(digits[0], lane)) + 2 * number(digits[1..], lane) }
}

pub spec fn capacity(digit_count: Int) -> Int {
  claim result >= 1

  if digit_count <= 0 { 1 } else { 2 * capacity(digit_count - 1) }
}

// A number whose three lowest digits are kept in registers.
pub spec fn tally(ones: Bits, twos: Bits, fours: Bits, higher: [Bits], lane: Int) -> Int {
  Int(is_on(ones, lane))
    + 2 * Int(is_on(twos, lane))
    + 4 * Int(is_on(fours, lane))
    + 8 * number(higher, lane)
}

pub proof fn tally_is_number(digits: [Bits]) {
  require digits.size >= 3
  claim capacity(digits.size) == 8 * capacity(digits.size - 3)
  claim every lane in 0..tile_lanes {
    number(digits, lane) == tally(digits[0], digits[1], digits[2], digits[3..], lane)
  }
}

pub spec fn count_on(rows: [Bits; group_size], lane: Int) -> Int {
  Int(is_on(rows[0], lane))
    + Int(is_on(rows[1], lane))
    + Int(is_on(rows[2], lane))
    + Int(is_on(rows[3], lane))
    + Int(is_on(rows[4], lane))
    + Int(is_on(rows[5], lane))
    + Int(is_on(rows[6], lane))
    + Int(is_on(rows[7], lane))
}

// Adds a bit of each row to every lane's tally.
pub inline fn add_group(
  edit ones: Bits,
  edit twos: Bits,
  edit fours: Bits,
  edit higher: [Bits],
  rows: [Bits; group_size],
) {
  claim every k in 0..tile_lanes {
    sum = tally(old ones, old twos, old fours, old higher, k) + count_on(rows, k)
    if sum < 8 * capacity(higher.size) { tally(ones, twos, fours, higher, k) == sum }
  }

  first = add_four(edit ones, edit twos, rows[0], rows[1], rows[2], rows[3])
  second = add_four(edit ones, edit twos, rows[4], rows[5], rows[6], rows[7])
  add_one(edit higher, add_two(edit fours, first, second))
}

inline fn add_four(edit ones: Bits, edit twos: Bits, a: Bits, b: Bits, c: Bits, d: Bits) -> Bits {
  claim every k in 0..tile_lanes {
    Int(is_on(ones, k)) + 2 * Int(is_on(twos, k)) + 4 * Int(is_on(result, k))
      == Int(is_on(old ones, k))
        + 2 * Int(is_on(old twos, k))
        + Int(is_on(a, k))
        + Int(is_on(b, k))
        + Int(is_on(c, k))
        + Int(is_on(d, k))
  }

  first = add_two(edit ones, a, b)
  second = add_two(edit ones, c, d)
  add_two(edit twos, first, second)
}

// Adds two bits to a digit in each lane, and returns the carries.
inline fn add_two(edit digit: Bits, a: Bits, b: Bits) -> Bits {
  claim every k in 0..tile_lanes {
    Int(is_on(digit, k)) + 2 * Int(is_on(result, k))
      == Int(is_on(old digit, k)) + Int(is_on(a, k)) + Int(is_on(b, k))
  }

  var carry = no_bits
  for w in 0..8 { carry[w] = (digit[w] & a[w]) | ((digit[w] ^ a[w]) & b[w]) }
  for w in 0..8 { digit[w] = digit[w] ^ a[w] ^ b[w] }
  carry
}

inline fn add_one(edit digits: [Bits], bits: Bits) {
  claim every k in 0..tile_lanes {
    sum = number(old digits, k) + Int(is_on(bits, k))
    if sum < capacity(digits.size) { number(digits, k) == sum }
  }

  var carry = bits
  spec var carries: List<Bits> = [bits]
  for at in 0..digits.size {
    invariant carries.size == at + 1 and carries[0] == bits and carries[at] == carry

    add_half(edit digits[at], edit carry)
    spec carries = carries + [carry]
  }

  prove every k in 0..tile_lanes {
    number(digits, k) + (if is_on(carry, k) { capacity(digits.size) } else { 0 })
      == number(old digits, k) + Int(is_on(bits, k))
  } by {
    ripples(old digits, digits, carries, k)
  }
}

inline fn add_half(edit digit: Bits, edit carry: Bits) {
  claim is_half_sum(old digit, old carry, digit, carry)

  had = digit
  for w in 0..8 { digit[w] = had[w] ^ carry[w] }
  for w in 0..8 { carry[w] &= had[w] }
}

spec fn is_half_sum(a: Bits, b: Bits, sum: Bits, carry: Bits) -> Bool {
  opaque

  every k in 0..tile_lanes {
    Int(is_on(sum, k)) + 2 * Int(is_on(carry, k)) == Int(is_on(a, k)) + Int(is_on(b, k))
  }
}

proof fn ripples(before: [Bits], digits: [Bits], carries: [Bits], lane: Int) {
  require before.size == digits.size, carries.size == digits.size + 1, 0 <= lane < tile_lanes
  require every at in 0..digits.size {
    is_half_sum(before[at], carries[at], digits[at], carries[at + 1])
  }

  claim number(digits, lane)
      + (if is_on(carries[digits.size], lane) { capacity(digits.size) } else { 0 })
    == number(before, lane) + Int(is_on(carries[0], lane))

  if digits.size > 0 { ripples(before[1..], digits[1..], carries[1..], lane) }
}

// Adding to a number's complement subtracts from the number.
pub inline fn complement(edit digits: [Bits]) {
  claim every k in 0..tile_lanes {
    number(digits, k) == capacity(digits.size) - 1 - number(old digits, k)
  }

  for at in 0..digits.size { flip(edit digits[at]) }

  prove every k in 0..tile_lanes {
    number(digits, k) == capacity(digits.size) - 1 - number(old digits, k)
  } by {
    flips(old digits, digits, k)
  }
}

inline fn flip(edit bits: Bits) {
  claim every k in 0..tile_lanes { is_on(bits, k) != is_on(old bits, k) }

  for w in 0..8 { bits[w] = ~bits[w] }
}

proof fn flips(before: [Bits], digits: [Bits], lane: Int) {
  require before.size == digits.size,
    every at in 0..digits.size { is_on(digits[at], lane) != is_on(before[at], lane) }
  claim number(digits, lane) == capacity(digits.size) - 1 - number(before, lane)

  if digits.size > 0 { flips(before[1..], digits[1..], lane) }
}

// Returns the highest number in these lanes, or 0 if there are none, and the lanes that have it.
pub inline fn highest(digits: [Bits], lanes: Bits) -> (Int, Bits) {
  proved require digits.size <= 60
  claim result.0 >= 0 and are_highest(digits, lanes, result.0, result.1)

  // From the highest digit down, keep the lanes that have a 1, if any does.
  var leaders = lanes, top = 0
  for at, digit in reverse digits {
    invariant 0 <= top < capacity(digits.size - at)
      and are_highest(digits[at..], lanes, top, leaders)

    proof capacity_is_power(digits.size - at - 1)
    top = 2 *% top +% keep_ones(edit leaders, digit)
  }

  (top, leaders)
}

spec fn are_highest(digits: [Bits], lanes: Bits, top: Int, leaders: Bits) -> Bool {
  (top == 0 or any k in 0..tile_lanes { is_on(leaders, k) })
    and ((any k in 0..tile_lanes { is_on(leaders, k) })
      or every k in 0..tile_lanes { not is_on(lanes, k) })
    and every k in 0..tile_lanes {
      is_on(leaders, k) == (is_on(lanes, k) and number(digits, k) == top)
        and (number(digits, k) <= top or not is_on(lanes, k))
    }
}

pub proof fn capacity_is_power(digit_count: Int) {
  require 0 <= digit_count <= 60
  decreases digit_count
  claim capacity(digit_count) == 1 << digit_count and capacity(digit_count) <= 1 << 60

  if digit_count > 0 { capacity_is_power(digit_count - 1) }
}

// If any of the lanes has a 1, this keeps just those, and returns 1.
inline fn keep_ones(edit lanes: Bits, digit: Bits) -> Int {
  claim result == Int(any k in 0..tile_lanes { is_on(old lanes, k) and is_on(digit, k) })
  claim every k in 0..tile_lanes {
    is_on(lanes, k) == (is_on(old lanes, k) and (result == 0 or is_on(digit, k)))
  }

  var ones = copy lanes
  keep_lanes(edit ones, digit)
  has_one = Int(nonzero_words(ones) != 0)
  spared = u64(has_one) -% 1
  for w in 0..8 { lanes[w] &= digit[w] | spared }
  has_one
}

pub inline fn nonzero_words(bits: Bits) -> u32 {
  claim (result != 0) == any k in 0..tile_lanes { is_on(bits, k) }

  var words: u32 = 0
  for w in 0..8 {
    words |= if bits[w] != 0 { u32(1) << w } else { 0 }
  }

  prove (words != 0) == any w in 0..8 { bits[w] != 0 }

  words
}
