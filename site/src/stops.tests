test "thirds are written as fractions of a stop" {
  expect [0, 1, 2, 3, 4, 30].map(number) == ["0", "⅓", "⅔", "1", "1⅓", "10"]
  expect [-5, -1, 0, 7].map(signed) == ["−1⅔", "−⅓", "0", "+2⅓"]
  expect [0, -2, 3, -4].map(amount) == ["0 stops", "⅔ stop", "1 stop", "1⅓ stops"]
}

test "each stop doubles or halves the light" {
  expect [-6, -3, 0, 3, 30].map(factor) == [0.25, 0.5, 1.0, 2.0, 1024.0]
}
