import ./misunderstandings { Misunderstanding }

// The nth output is given to the nth misunderstanding, going round again if there are more.
fn mistakes_from(outputs: [Str]) -> List<Mistake> {
  var mistakes = List<Mistake>()
  for at, output in outputs {
    misunderstanding = Misunderstanding.all[at % Misunderstanding.all.size]
    mistakes.push(Mistake { cause: :single(misunderstanding), answer: Answer(output) })
  }

  mistakes
}

// The correct answer is always 7.
fn question_from(outputs: [Str], count: OptionCount, seed: Int = 0) -> Question {
  var rng = random.new(seed)
  Question(Answer("7"), mistakes_from(outputs), count, edit rng)
}

fn Question.sorted_texts(self) -> List<Text> { @options.map(option => option.answer.text).sorted() }

test "an answer with one cause is chosen before an answer with two" {
  expect question_from(["2", "2", "3", "4"], 3).sorted_texts() == ["3", "4", "7"]
}

test "a tie goes to the earlier misunderstanding" {
  expect question_from(["5", "4", "3", "2"], 3).sorted_texts() == ["4", "5", "7"]
}

test "a shared answer is used if it's needed, and names all its causes" {
  question = question_from(["2 3", "7", "2  3 "], 2)
  expect question.options[1 - question.key] == Option {
    answer: Answer("2 3"),
    causes: [:single(Misunderstanding.all[0]), :single(Misunderstanding.all[2])],
  }
}

test "lookalikes of the key or of each other don't count as distinct answers" {
  expect question_from([" 7", "７", "2", "2 "], 3) fails TooFewAnswers { found: [_], needed: 2 }
  expect question_from([], 2) fails TooFewAnswers { found: [], needed: 1 }
}

test "the key is spread evenly over the places" {
  var tallies = [0; 4]
  for seed in 0..1000 { tallies[question_from(["2", "3", "4"], 4, seed).key] += 1 }
  expect tallies.all(tally => 200 <= tally <= 300)
}

table Output | text: Str | digit: Int {
  seven      | "7"       | 7
  wide_seven | "７"      | 7
  two        | "2"       | 2
  spaced_two | " 2\n"    | 2
  three      | "3"       | 3
  four       | "4"       | 4
  five       | "5"       | 5
}

type SmallCount = Int where 2 <= it <= 6

test "the options match a plain tally" (outputs: List<Output>, count: SmallCount, seed: Int) {
  texts = outputs.map(output => output.text)
  tallies = [2, 3, 4, 5].map(digit => outputs.count(output => output.digit == digit))
  fewest = tallies.filter(tally => tally > 0).sorted()
  if fewest.size < count - 1 {
    expect question_from(texts, count, seed) fails TooFewAnswers { .. }
    return
  }

  question = question_from(texts, count, seed)
  expect question.options[question.key].answer.text == "7"
  expect question.options.map(option => option.causes.size).sorted()[1..] == fewest[..count - 1]
}
