test "every boundary is found, from every guess" {
  var answers = no_answers()
  for end in 0..40 {
    for boundary in 0..=end {
      flags = List.filled_by(end, i => i < boundary)
      expect bisect(0, end, edit answers, i => flags[i]) == boundary
      for guess in 0..=end {
        expect gallop(guess, end, edit answers, i => flags[i]) == boundary
      }
    }
  }
}

test interpolate {
  150, 100, 199, 10                       => 5
  7, 7, 7, 10                             => 0
  Int.max_value(), 0, Int.max_value(), 10 => 9
}
