test "an output's own lines can't be taken for other options" {
  expect labeled("① ", answers.lines_on_paper(" *\n\n② 5 \n")) == "①  *\n\n  ② 5\n"
}

expect [0, 19, 20].map(label) == ["①", "⑳", "(21)"]

test "a long label has a wider margin, and a blank first line leaves it bare" {
  expect labeled("(21) ", answers.lines_on_paper("\n1\n")) == "(21)\n     1\n"
}
