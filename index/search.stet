// Searches of a range of numbers, in which all those that are "before" come first. Each returns the
// first number that isn't, or the end of the range.

// What a search has been told, which only proofs can see. A caller's closure states as an invariant
// that these allow the result that it expects.
pub spec data Answers { last_yes: Int, first_no: Int }

pub spec fn Answers.allow(self, at: Int) -> Bool { @last_yes < at <= @first_no }

pub inline fn no_answers() -> ProofOnly<Answers> {
  proof_only(Answers { last_yes: -1, first_no: Int.max_value() })
}

inline fn ask(number: Int, edit answers: ProofOnly<Answers>, is_before: fn(Int) -> Bool) -> Bool {
  is_yes = is_before(number)
  answers = proof_only(
    Answers {
      last_yes: if is_yes { max(answers.last_yes, number) } else { answers.last_yes },
      first_no: if is_yes { answers.first_no } else { min(answers.first_no, number) },
    }
  )

  is_yes
}

// This takes no branch on the answers, which a processor couldn't predict.
pub inline fn bisect(
  start: Int,
  end: Int,
  edit answers: ProofOnly<Answers>,
  is_before: fn(Int) -> Bool,
) -> Int {
  claim answers.last_yes >= (old answers).last_yes and answers.first_no <= (old answers).first_no
  claim min(answers.first_no, end) <= result <= max(answers.last_yes + 1, start)

  var low = start, count = end - start
  while count > 0 {
    invariant answers.last_yes >= (old answers).last_yes
      and answers.first_no <= (old answers).first_no
    invariant start <= low and low + count <= end
    invariant low == start or low <= answers.last_yes + 1
    invariant low + count == end or low + count >= answers.first_no

    half = count >> 1
    low += (count - half) & -Int(ask(low + half, edit answers, is_before))
    count = half
  }

  low
}

// Searches outward from a guess in `0..=end`, in strides that double.
pub inline fn gallop(
  guess: Int,
  end: Int,
  edit answers: ProofOnly<Answers>,
  is_before: fn(Int) -> Bool,
) -> Int {
  require 0 <= guess <= end

  // So if the answers allow a number in `0..=end`, that's the result.
  claim min(answers.first_no, end) <= result <= max(answers.last_yes + 1, 0)

  var low = guess, high = guess, stride = 1
  while high < end and ask(high, edit answers, is_before) {
    invariant if stride == 1 { low == high } else { stride > 1 and low <= answers.last_yes + 1 }

    (low, high, stride) = (high + 1, min(high + stride, end), 2 * stride)
  }

  if stride == 1 {
    while low > 0 and not ask(low - 1, edit answers, is_before) {
      invariant 0 <= low <= high <= end and stride > 0
      invariant high >= end or high >= answers.first_no

      (low, high, stride) = (max(low - stride, 0), low - 1, 2 * stride)
    }
  }

  bisect(low, high, edit answers, is_before)
}

// Guesses which of `count` evenly spread items is at a step, from the first and last of their
// steps.
pub inline fn interpolate(step: Int, first: Int, last: Int, count: Int) -> Int {
  require 0 <= first <= step <= last, count > 0

  (F64(step - first) * F64(count) / (F64(last - first) + 1.0)).to_int_clamped(0, count - 1)
}
