test "the crossing is found from any guess, and only indexes near it or the guess are tested" {
  for last in 0..40 {
    for answer in 0..=last {
      for guess in 0..=last {
        reach = 2 * (guess - answer).abs() + 2
        expect (answer, 7 * answer) == crossing(
          last,
          guess,
          at => 7 * at,
          (at, cost) => {
            if at < 0 or at >= last or (at - guess).abs() > reach { panic("tested {at}") }
            cost < 7 * answer
          },
        )
      }
    }
  }
}

test "a crossing that's far from the guess is found in few steps" {
  (last, answer) = (1 << 50, each(0, 1, 1 << 49, 1 << 50))
  guess = each(0, 12_345, 1 << 50, 1 << 51)
  expect crossing(last, guess, at => -at, (at, _) => at < answer) == (answer, -answer)
}
