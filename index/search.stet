// Searches of a range of numbers, in which all those that are "before" come first. Each returns the
// first number that isn't, or the end of the range.

// This takes no branch on the answers, which a processor couldn't predict.
pub inline fn bisect(start: Int, end: Int, is_before: fn(Int) -> Bool) -> Int {
  var low = start, count = end - start
  while count > 0 {
    half = count >> 1
    low += (count - half) & -Int(is_before(low + half))
    count = half
  }

  low
}

// Searches outward from a guess in `0..=end`, in strides that double.
pub inline fn gallop(guess: Int, end: Int, is_before: fn(Int) -> Bool) -> Int {
  var low = guess, high = guess, stride = 1
  while high < end and is_before(high) {
    (low, high, stride) = (high + 1, min(high + stride, end), 2 * stride)
  }

  if stride == 1 {
    while low > 0 and not is_before(low - 1) {
      (low, high, stride) = (max(low - stride, 0), low - 1, 2 * stride)
    }
  }

  bisect(low, high, is_before)
}

// Guesses which of `count` evenly spread items is at a step, from the first and last of their
// steps.
pub inline fn interpolate(step: Int, first: Int, last: Int, count: Int) -> Int {
  require 0 <= first <= step <= last, count > 0

  (F64(step - first) * F64(count) / (F64(last - first) + 1.0)).to_int_clamped(0, count - 1)
}
