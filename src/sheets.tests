test "an output's own lines can't be taken for other options" {
  expect labeled("① ", " *\n\n② 5 \n") == "①  *\n\n  ② 5\n"
}

expect [0, 19, 20].map(label) == ["①", "⑳", "(21)"]
