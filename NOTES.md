# Notes

## Open questions
- Should "the program raises an error" or "it prints nothing" be offered as an option? The spec says
  that wrong answers are outputs, so today a variant that ends either way gives no answer.
- May a wrong answer combine two misunderstandings? The spec says "a named misunderstanding", so
  today each variant has one, applied throughout the program. Pairs would reject fewer questions.

## Rules that must always hold
1. Exactly one option is what the program prints, and the key names that option.
2. No two options look the same.
3. Every wrong option is what the program would print under the misunderstanding named for it.
4. An answer that points to fewer misunderstandings is never passed over for one that points to more.
5. If too few distinct answers arise, the question is rejected with the reason. It's never padded.
6. No program or variant keeps the command running forever.
