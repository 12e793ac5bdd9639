// Chooses a question's options from the answers that the trials gave.
import random
import ./answers { Answer }
import ./misunderstandings { Cause }
import ./trials { Mistake }

pub type OptionCount = Int where it >= 2, "must be at least 2"

// `causes` are all that would lead a student to pick this option.
pub data Option { answer: Answer, causes: List<Cause> }

pub type Question { pub readonly options: List<Option>, pub readonly key: Size }
  claim @key < @options.size

  // No two options look the same.
  claim @options.all_distinct(option => option.answer.look)

  // The key has no cause, and every other option has one.
  claim every at, option in @options { option.causes.is_empty() == (at == @key) }

  // No option is both longer than 80 characters and more than five times as long as the key.
  claim every option in @options {
    option.answer.length() <= 80 or option.answer.length() <= 5 * @options[@key].answer.length()
  }

pub data TooFewAnswers { found: List<Option>, needed: Int }

pub fn Question.new(
  correct: Answer,
  mistakes: [Mistake],
  count: OptionCount,
  edit rng: random.Rng,
) -> Question {
  proved require every mistake in mistakes { not mistake.answer.is_too_long_beside(correct) }
  proved require every mistake in mistakes { mistake.answer.layout == correct.layout }

  // A question is rejected just when there are too few distinct answers.
  claim fails == (wrong_options(correct, mistakes).size < count - 1)
  claim fails == are_too_few(correct, mistakes, count)
  claim if succeeds { result.options.size == count }
  claim if succeeds {
    every option in result.options { option.answer.layout == correct.layout }
  }

  // The key is the program's output, and no other option is.
  claim if succeeds {
    every at, option in result.options {
      (option.answer.text == correct.text) == (at == result.key)
    }
  }

  // Every other option comes from a named misunderstanding.
  claim if succeeds {
    every at, option in result.options {
      if at == result.key { option.causes.is_empty() } else { is_explained(option, mistakes) }
    }
  }

  // A wrong answer is left out only for options that are at least as telling.
  claim if succeeds {
    every other in wrong_options(correct, mistakes) {
      result.options.has(other) or every option in result.options { is_as_telling(option, other) }
    }
  }

  // A student who reads the program correctly can't be marked wrong for picking a lookalike.
  claim if succeeds {
    every at, option in result.options { at == result.key or option.answer.look != correct.look }
  }

  found = wrong_options(correct, mistakes)
  needed = count - 1
  if found.size < needed { fail TooFewAnswers { found, needed } }

  var options = most_telling(found, needed)
  rng.shuffle(edit options)
  key = rng.below(count)
  options.insert(key, Option { answer: correct, causes: [] })
  Question { options, key }
}

pub fn are_too_few(correct: Answer, mistakes: [Mistake], count: OptionCount) -> Bool {
  wrong_options(correct, mistakes).size < count - 1
}

// The option is the exact output of one of its causes, and names all that print something like it.
spec fn is_explained(option: Option, mistakes: [Mistake]) -> Bool {
  option.causes == mistakes
      .filter(mistake => mistake.answer.look == option.answer.look)
      .map(mistake => mistake.cause)
    and any mistake in mistakes {
      mistake.answer == option.answer and option.causes.has(mistake.cause)
    }
}

// Returns one option for each distinct wrong answer, in the order of the mistakes.
fn wrong_options(correct: Answer, mistakes: [Mistake]) -> List<Option> {
  claim result.all_distinct(option => option.answer.look)
  claim every option in result {
    option.answer.look != correct.look and is_explained(option, mistakes)
  }

  // No wrong answer is overlooked.
  claim every mistake in mistakes {
    mistake.answer.look == correct.look
      or any option in result { option.answer.look == mistake.answer.look }
  }

  var options = List<Option>()
  for mistake in mistakes {
    look = mistake.answer.look
    if look == correct.look or options.any(option => option.answer.look == look) { continue }
    causes = mistakes.filter(other => other.answer.look == look).map(other => other.cause)
    options.push(Option { answer: mistake.answer, causes })
  }

  options
}

// The fewer causes an option has, the more it tells about a student who picks it.
fn most_telling(options: [Option], count: Size) -> List<Option> {
  require count <= options.size
  claim result.size == count
  claim every chosen in result { options.has(chosen) }
  claim if options.all_distinct(option => option.answer.look) {
    result.all_distinct(option => option.answer.look)
  }

  claim every other in options {
    result.has(other) or every chosen in result { is_as_telling(chosen, other) }
  }

  options.sorted_by(option => (option.is_for_pairs(), option.causes.size))[..count]
}

fn Option.is_for_pairs(self) -> Bool { @causes.any(cause => cause is :pair(_, _)) }

// Any single answer comes before any pair's, however many misunderstandings share it.
spec fn is_as_telling(option: Option, other: Option) -> Bool {
  is_single = every cause in option.causes { cause is :single(_) }
  is_other_single = every cause in other.causes { cause is :single(_) }
  if is_single == is_other_single { option.causes.size <= other.causes.size } else { is_single }
}
