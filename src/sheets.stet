// Lays out a question, or the reason that there's none, as plain text.
import unicode
import ./answers { Layout }
import ./misunderstandings { Cause, Misunderstanding }
import ./questions { Option, Question, TooFewAnswers }
import ./trials { Trials }

pub type Language = en | ko

type Phrase = prompt | one_line_note | key | explanations | correct

table wording(language: Language, phrase: Phrase) -> Str {
  :en | :prompt        => "What does this program print?"
  :en | :one_line_note => "(Line breaks are shown as spaces.)"
  :en | :key           => "Key"
  :en | :explanations  => "Explanations"
  :en | :correct       => "Correct. This is what the program prints."
  :ko | :prompt        => "다음 프로그램의 실행 결과로 옳은 것은?"
  :ko | :one_line_note => "(단, 줄 바꿈은 공백으로 나타낸다.)"
  :ko | :key           => "정답"
  :ko | :explanations  => "해설"
  :ko | :correct       => "정답. 프로그램의 실제 실행 결과이다."
}

pub fn question_sheet(source: Str, question: Question, language: Language, layout: Layout) -> Text {
  claim result == sheet_for(answers.lines_on_paper(source), question, language, layout)

  listing = labeled("    ", answers.lines_on_paper(source))
  var options = "", explanations = ""
  for at, option in question.options {
    invariant options == options_part(question, at)
    invariant explanations == explanations_part(question, at, language)

    options.add(labeled("{label(at)} ", option.answer.lines))
    explanations.add(labeled("{label(at)} ", explanation(option, language)))
  }

  "{heading(language, layout)}\n\n{listing}\n{options}"
    + "\n{wording(language, :key)}: {label(question.key)}\n"
    + "\n{wording(language, :explanations)}\n{explanations}"
}

fn heading(language: Language, layout: Layout) -> Text {
  match layout {
    :as_printed => wording(language, :prompt)
    :one_line => "{wording(language, :prompt)} {wording(language, :one_line_note)}"
  }
}

fn explanation(option: Option, language: Language) -> List<Text> {
  if option.causes.is_empty() { return [wording(language, :correct)] }
  option.causes.map(cause => match cause {
    :single(only) => "[{cause.names()}] {belief(only, language)}"
    :pair(earlier, later) =>
      "[{cause.names()}] {belief(earlier, language)} {belief(later, language)}"
  })
}

fn belief(misunderstanding: Misunderstanding, language: Language) -> Str {
  match language {
    :en => misunderstandings.in_english(misunderstanding)
    :ko => misunderstandings.in_korean(misunderstanding)
  }
}

const circled_numbers: List<Char> = "①②③④⑤⑥⑦⑧⑨⑩⑪⑫⑬⑭⑮⑯⑰⑱⑲⑳".char_list()

fn label(at: Size) -> Text {
  claim result == numeral(at)

  if circled_numbers.get(at) is some(number) { "{number}" } else { "({at + 1})" }
}

// Puts the prefix before the first line, and lines the others up below that line.
fn labeled(prefix: Str, lines: [Text]) -> Text {
  claim result == block(prefix, lines)

  margin = " ".repeat(prefix.char_count())
  var text = ""
  for at, line in lines {
    invariant text == block(prefix, lines[..at])

    lead: Str = if at == 0 { prefix } else { margin }
    text.add(if line.is_empty() { "{lead.trim_end_chars(" ")}\n" } else { "{lead}{line}\n" })
  }

  text
}

// Says what became of each misunderstanding, so that the setter can see what to change.
pub fn shortage_report(shortage: TooFewAnswers, tried: Trials) -> Text {
  needed = shortage.needed.with_noun("distinct wrong answer", "distinct wrong answers")
  var lines: List<Text> = ["it needs {needed}, and has {shortage.found.size}"]
  for option in shortage.found {
    names = option.causes.map(cause => cause.names()).join(", ")
    lines.push("{names}: prints {preview(option.answer.text)}")
  }

  for mistake in tried.mistakes {
    if mistake.answer.look == tried.correct.look {
      lines.push("{mistake.cause.names()}: prints what looks like the right answer")
    }
  }

  for end in tried.dead_ends {
    lines.push("{end.misunderstanding.name}: {end.problem.phrase()}")
  }

  lines.push("No {if lines.size > 1 { "other " } else { "" }}misunderstanding changes the output.")
  lines.join("\n  ")
}

const preview_columns = 60

fn preview(output: Str) -> Text {
  unicode.truncate(output.trim_end().replace("\n", " ⏎ "), preview_columns)
}

// What a sheet has to be, byte for byte.
pub spec fn sheet_for(
  listing: [Text],
  question: Question,
  language: Language,
  layout: Layout,
) -> [u8] {
  count = question.options.size
  note = if layout == :one_line { " ".bytes + wording(language, :one_line_note) } else { [] }
  wording(language, :prompt).bytes
    + note
    + "\n\n"
    + block("    ", listing)
    + "\n"
    + options_part(question, count)
    + "\n"
    + wording(language, :key)
    + ": "
    + numeral(question.key)
    + "\n"
    + "\n"
    + wording(language, :explanations)
    + "\n"
    + explanations_part(question, count, language)
}

// The first `count` options, each beside its own number.
spec fn options_part(question: Question, count: Int) -> [u8] {
  at = count - 1
  option = question.options.get(at) else return []
  options_part(question, at) + block(numeral(at) + " ", option.answer.lines)
}

// Beside each of those numbers, the key is called correct, and any other option has all its causes.
spec fn explanations_part(question: Question, count: Int, language: Language) -> [u8] {
  at = count - 1
  option = question.options.get(at) else return []
  reasons = option.causes.map(cause => reason_for(cause, language))
  lines = if at == question.key { [wording(language, :correct).bytes] } else { reasons }
  explanations_part(question, at, language) + block(numeral(at) + " ", lines)
}

spec fn reason_for(cause: Cause, language: Language) -> [u8] {
  match cause {
    :single(only) => "[".bytes + only.name + "] " + words_for(only, language)
    :pair(earlier, later) => {
      names = "[".bytes + earlier.name + " + " + later.name + "] "
      names + words_for(earlier, language) + " " + words_for(later, language)
    }
  }
}

spec fn words_for(misunderstanding: Misunderstanding, language: Language) -> [u8] {
  match language {
    :en => misunderstandings.in_english(misunderstanding).bytes
    :ko => misunderstandings.in_korean(misunderstanding).bytes
  }
}

// In UTF-8, the circled numbers run from E2 91 A0.
spec fn numeral(at: Int) -> [u8] {
  if 0 <= at < 20 { return [0xe2, 0x91, u8(0xa0 + at)] }
  "(".bytes + signed_decimal(at + 1) + ")"
}

spec fn block(prefix: [u8], lines: [[u8]]) -> [u8] {
  line = lines.last() else return []
  lead = if lines.size == 1 { prefix } else { repeated_byte(' ', utf8_chars(prefix).size) }
  whole = if line.size == 0 { lead.trim_end_chars(" ") } else { lead + line }
  block(prefix, lines[..lines.size - 1]) + whole + "\n"
}

// The key's number can't be taken for another option's.
pub proof fn numbers_differ(first: Size, second: Size) {
  claim (numeral(first) == numeral(second)) == (first == second)
}

// Whatever a program says or prints, no later line of it can pose as an option or as the key.
pub proof fn later_lines_are_indented(prefix: Str, lines: [Text]) {
  require prefix.size > 0, not prefix.has('\n'), every line in lines { not line.has('\n') }
  claim is_indented(block(prefix, lines))

  if lines.size > 0 { later_lines_are_indented(prefix, lines[..lines.size - 1]) }
}

spec fn is_indented(text: [u8]) -> Bool {
  every at in 1..text.size { text[at - 1] != '\n' or text[at] is ' ' | '\n' }
}
