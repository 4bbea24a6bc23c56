// A mixed number, such as 12¾, for the running totals of a part: whole notes, and microseconds.
//
// A float has less room for its fraction the larger it gets, so a total kept in one drifts with
// each mark or meter that's added. Here a sum is as exact late in a piece as it is at the start.

// A total stops growing here, which is more microseconds than a Duration can hold.
pub const limit = 1 << 61

pub type Mixed { pub readonly whole: Int, pub readonly fraction: F64 }
  claim 0 <= @whole <= limit and 0.0 <= @fraction < 1.0
  claim @whole < limit or @fraction == 0.0

Mixed is Ordered

pub const zero = Mixed { whole: 0, fraction: 0.0 }
const too_large = Mixed { whole: limit, fraction: 0.0 }

// Anything that can't be counted, such as a NaN, is taken to be too large.
pub fn Mixed.of(number: F64) -> Mixed {
  claim if 0.0 <= number < 1e18 {
    (result.minus(zero) - number).abs() <= 1e-15 * (number + 1.0)
  }

  if not (0.0 <= number < F64(limit)) { return too_large }
  whole = number.floor()
  carried(whole.to_int() else panic("it's below the limit"), number - whole)
}

pub fn Mixed.ratio(above: i128, below: Int) -> Mixed {
  require above >= 0, below >= 1

  claim if below <= 1_000_000_000 and above < limit {
    result.whole == above / below
      and (result.fraction * F64(below) - F64(Int(above % below))).abs() <= 1e-15 * F64(below)
  }

  whole = above / below
  if whole >= limit { return too_large }
  carried(Int(whole), F64(Int(above % below)) / F64(below))
}

pub fn Mixed.plus(self, other: Mixed) -> Mixed {
  claim result >= self

  // The error doesn't depend on how large the totals are.
  claim if @whole + other.whole + 1 < limit {
    (result.minus(self) - other.minus(zero)).abs() <= 3e-15 * (other.minus(zero) + 1.0)
  }

  carried(@whole + other.whole, @fraction + other.fraction)
}

fn carried(whole: Int, fraction: F64) -> Mixed {
  proved require 0 <= whole <= 2 * limit, 0.0 <= fraction < 2.0

  (total, rest) = if fraction < 1.0 { (whole, fraction) } else { (whole + 1, fraction - 1.0) }
  if total < limit { Mixed { whole: total, fraction: rest } } else { too_large }
}

pub fn Mixed.minus(self, other: Mixed) -> F64 {
  spec wholes = F64(@whole - other.whole)
  claim (result - wholes - @fraction + other.fraction).abs() <= 2e-15 * (wholes.abs() + 1.0)

  F64(@whole - other.whole) + (@fraction - other.fraction)
}

// A half goes up even if it came out a little short. Otherwise two players' beats that share half a
// microsecond could be rounded apart, and miss an exact meeting.
pub fn Mixed.rounded(self) -> Int {
  claim @whole <= result <= @whole + 1 and (F64(result - @whole) - @fraction).abs() <= 0.502

  if @fraction < 0.499 { @whole } else { @whole + 1 }
}

// They agree to 14 digits, or to 14 places if they're small.
pub spec fn is_close(actual: F64, exact: F64) -> Bool {
  (actual - exact).abs() <= 1e-14 * (exact + 1.0)
}

// The error in making a number, and then in adding it to a total, is still small.
pub proof fn errors_add_up(exact: F64, made: F64, added: F64) {
  require 0.0 <= exact <= 1e18
  require (made - exact).abs() <= 3e-15 * (exact + 1.0)
  require (added - made).abs() <= 3e-15 * (made + 1.0)
  claim is_close(added, exact)
}

test "a small step counts in full, however large the total" {
  total = Mixed.of(1e18)
  expect total.plus(Mixed.ratio(7, 4)).plus(Mixed.of(0.75)).minus(total) == 2.5
}

test "what can't be counted stays too large" {
  total = each(Mixed.of(each(1e19, F64.infinity(), 0.0 / 0.0)), Mixed.ratio(i128(limit) * 64, 3))
  expect total.plus(total).rounded() == limit
}
