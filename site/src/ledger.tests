// From 8 min, f/1 and ISO 102400, the first equipment can be 65 stops under.
test "a huge miss has its own effect, and not that of the largest Int" {
  expect effect(-195) == "÷ 3.7×10¹⁹"
}
