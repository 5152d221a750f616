// Searches of a range of numbers, in which all those that are "before" come first. Each returns the
// first number that isn't, or the end of the range.

// Whether the numbers that are "before" are just those below `at`.
pub spec fn is_boundary(start: Int, end: Int, at: Int, is_before: fn(Int) -> Bool) -> Bool {
  start <= at <= end and every number in start..end {
    if is_before(number) returns answer { answer == is_below(number, at) }
  }
}

// A step names this to say which number the proof should look at.
spec fn is_below(number: Int, at: Int) -> Bool {
  opaque

  claim result == (number < at)

  number < at
}

// This takes no branch on the answers, which a processor couldn't predict.
pub inline fn bisect(start: Int, end: Int, is_before: fn(Int) -> Bool) -> Int {
  proved require 0 <= start <= end

  claim every at: Int {
    if is_boundary(start, end, at, is_before) { result == at }
  }

  var low = start, count = end - start
  while count > 0 {
    invariant every at: Int {
      if is_boundary(start, end, at, is_before) { start <= low <= at <= low + count <= end }
    }

    half = count >> 1
    answer = is_before(low + half)
    prove every at: Int {
      if is_boundary(start, end, at, is_before) { answer == is_below(low + half, at) }
    }

    low += (count - half) & -Int(answer)
    count = half
  }

  low
}

// Searches outward from a guess in `0..=end`, in strides that double.
pub inline fn gallop(guess: Int, end: Int, is_before: fn(Int) -> Bool) -> Int {
  require 0 <= guess <= end
  claim every at: Int {
    if is_boundary(0, end, at, is_before) { result == at }
  }

  var low = guess, high = guess, stride = 1
  while high < end and is_before(high) {
    invariant 0 <= low <= high <= end and (stride > 1 or (stride == 1 and low == high))
    invariant every at: Int {
      if is_boundary(0, end, at, is_before) { stride == 1 or low <= at }
    }

    prove every at: Int {
      if is_boundary(0, end, at, is_before) { is_below(high, at) }
    }

    (low, high, stride) = (high + 1, min(high + stride, end), 2 * stride)
  }

  prove every at: Int {
    if is_boundary(0, end, at, is_before) { not is_below(high, at) }
  }

  if stride == 1 {
    while low > 0 and not is_before(low - 1) {
      invariant 0 <= low <= high <= end and stride >= 1
      invariant every at: Int {
        if is_boundary(0, end, at, is_before) { at <= high }
      }

      prove every at: Int {
        if is_boundary(0, end, at, is_before) { not is_below(low - 1, at) }
      }

      (low, high, stride) = (max(low - stride, 0), low - 1, 2 * stride)
    }

    prove every at: Int {
      if is_boundary(0, end, at, is_before) { is_below(low - 1, at) }
    }
  }

  prove every at: Int {
    if is_boundary(0, end, at, is_before) { is_boundary(low, high, at, is_before) }
  }

  bisect(low, high, is_before)
}

// Guesses which of `count` evenly spread items is at a step, from the first and last of their
// steps.
pub inline fn interpolate(step: Int, first: Int, last: Int, count: Int) -> Int {
  require 0 <= first <= step <= last, count > 0

  (F64(step - first) * F64(count) / (F64(last - first) + 1.0)).to_int_clamped(0, count - 1)
}
