import random
import ./samples

fn library_gcd(a: Integer, b: Integer) -> Integer { a.magnitude.gcd(b.magnitude).to_integer() }

test "it agrees with big's gcd at the ends of an Int" {
  edges = [0, 1, -1, 6, Int.max_value(), Int.min_value()].map(Integer.from_int)
  a = edges[each(0..edges.size)].shl(each(0, 1, 64))
  b = edges[each(0..edges.size)]
  expect gcd(a, b) == library_gcd(a, b) and gcd(b, a) == library_gcd(a, b)
}

test "it agrees with big's gcd on numbers that share a factor" (seed: u64, bits: [u8; 3]) {
  var rng = random.new(seed)
  factor = samples.whole(edit rng, bits[0])
  a = samples.whole(edit rng, 4 * Int(bits[1])).mul(factor)
  b = samples.whole(edit rng, 4 * Int(bits[2])).mul(factor).neg()
  expect gcd(a, b) == library_gcd(a, b)
}

// The proof would allow a leap that got nowhere, and `gcd` would then be several times as slow.
test "a leap drops about 60 bits" {
  pair = Pair.of(Integer.from_int(3).pow(each(100, 121, 500)), Integer.from_int(1))
  bits = pair.high.magnitude.bit_length()
  next =
    Pair.of(pair.high, Integer.from_int(7).pow(1000).magnitude.low_bits(bits).to_integer()).leap()
  expect next is some(smaller) and smaller.low.magnitude.bit_length() <= bits - 56
}
