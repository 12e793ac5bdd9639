// Lays out a question, or the reason that there's none, as plain text.
import unicode
import ./misunderstandings
import ./questions { Option, Question, TooFewAnswers }
import ./trials { Trials }

pub type Language = en | ko

type Phrase = prompt | key | explanations | correct

table wording(language: Language, phrase: Phrase) -> Str {
  :en | :prompt       => "What does this program print?"
  :en | :key          => "Key"
  :en | :explanations => "Explanations"
  :en | :correct      => "Correct. This is what the program prints."
  :ko | :prompt       => "다음 프로그램의 실행 결과로 옳은 것은?"
  :ko | :key          => "정답"
  :ko | :explanations => "해설"
  :ko | :correct      => "정답. 프로그램의 실제 실행 결과이다."
}

pub fn question_sheet(source: Str, question: Question, language: Language) -> Text {
  var sheet = "{wording(language, :prompt)}\n\n{labeled("    ", source)}\n"
  for at, option in question.options { sheet.add(labeled("{label(at)} ", option.answer.text)) }

  sheet.add("\n{wording(language, :key)}: {label(question.key)}\n")
  sheet.add("\n{wording(language, :explanations)}\n")
  for at, option in question.options {
    sheet.add(labeled("{label(at)} ", explanation(option, language)))
  }

  sheet
}

fn explanation(option: Option, language: Language) -> Text {
  if option.causes.is_empty() { return wording(language, :correct) }
  reasons = option.causes.map(cause => match language {
    :en => "[{cause.name}] {misunderstandings.in_english(cause)}"
    :ko => "[{cause.name}] {misunderstandings.in_korean(cause)}"
  })

  reasons.join("\n")
}

const circled_numbers: List<Char> = "①②③④⑤⑥⑦⑧⑨⑩⑪⑫⑬⑭⑮⑯⑰⑱⑲⑳".char_list()

fn label(at: Size) -> Text {
  if circled_numbers.get(at) is some(number) { "{number}" } else { "({at + 1})" }
}

// Puts the prefix before the text's first line, and lines the others up below that line.
fn labeled(prefix: Str, text: Str) -> Text {
  margin = " ".repeat(unicode.display_width(prefix))
  var block = ""
  for at, line in text.trim_end().lines() {
    whole = if at == 0 { "{prefix}{line}" } else { "{margin}{line}" }
    block.add("{whole.trim_end()}\n")
  }

  block
}

// Says what became of each misunderstanding, so that the setter can see what to change.
pub fn shortage_report(shortage: TooFewAnswers, tried: Trials) -> Text {
  needed = shortage.needed.with_noun("distinct wrong answer", "distinct wrong answers")
  var lines: List<Text> = ["it needs {needed}, and has {shortage.found.size}"]
  for option in shortage.found {
    names = option.causes.map(cause => cause.name).join(", ")
    lines.push("{names}: prints {preview(option.answer.text)}")
  }

  for mistake in tried.mistakes {
    if mistake.answer.look == tried.correct.look {
      lines.push("{mistake.misunderstanding.name}: prints what looks like the right answer")
    }
  }

  for end in tried.dead_ends {
    lines.push("{end.misunderstanding.name}: {end.problem.phrase()}")
  }

  lines.push("No {if lines.size > 1 { "other " } else { "" }}misunderstanding changes the output.")
  lines.join("\n  ")
}

const preview_columns = 60

fn preview(output: Str) -> Text {
  unicode.truncate(output.trim_end().replace("\n", " ⏎ "), preview_columns)
}
