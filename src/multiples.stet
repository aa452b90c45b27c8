// The arithmetic of realigning. Each function returns none if its answer is too large for an Int.

// The first multiple of `unit` that's greater than `after`.
pub fn next_multiple(unit: Int, after: Int) -> Int? {
  require unit >= 1, after >= 0
  claim if result is some(next) { next > after and next % unit == 0 }
  claim every n: Int {
    if n > after and n % unit == 0 { result is some(next) and next <= n }
  }

  after.checked_add(unit - after % unit)
}

pub fn least_common_multiple(a: Int, b: Int) -> Int? {
  require a >= 1, b >= 1
  claim if result is some(least) { least >= 1 }
  claim every n: Int {
    if n >= 1 {
      (n % a == 0 and n % b == 0) == (result is some(least) and n % least == 0)
    }
  }

  divisor = a.gcd(b)
  spec exact = a / divisor * b
  prove every n: Int {
    if n >= 1 and n % a == 0 and n % b == 0 { n % exact == 0 and exact <= n }
  } by {
    if n >= 1 and n % a == 0 and n % b == 0 { divides_common_multiples(a, b, divisor, n) }
  }

  (a / divisor).checked_mul(b)
}

proof fn divides_common_multiples(a: Int, b: Int, gcd: Int, n: Int) {
  require a >= 1, b >= 1, gcd >= 1, n >= 1
  require a % gcd == 0, gcd % combination(a, b) == 0, n % a == 0, n % b == 0
  claim n % (a / gcd * b) == 0 and a / gcd * b <= n

  (x, y) = bezout(a, b)
  times = gcd / combination(a, b) * (n / b * x + n / a * y)

  // a * b divides both n * a and n * b, so it divides n times any combination of a and b.
  prove n * combination(a, b) == a * b * (n / b * x + n / a * y)
  prove n * gcd == a * b * times
  prove n == times * (a / gcd * b)
}

// A common divisor of a and b that's a multiple of a plus a multiple of b.
spec fn combination(a: Int, b: Int) -> Int {
  (x, y) = bezout(a, b)
  a * x + b * y
}

// The extended Euclidean algorithm.
spec fn bezout(a: Int, b: Int) -> (Int, Int) {
  decreases max(b, 0)
  claim if a >= 1 and b >= 0 {
    divisor = a * result.0 + b * result.1
    1 <= divisor <= a and a % divisor == 0 and b % divisor == 0
  }

  if a < 1 or b <= 0 { return (1, 0) }
  (x, y) = bezout(b, a % b)
  (y, x - a / b * y)
}
