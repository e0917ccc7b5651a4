// What a consent sheet states, with the researcher's corrections where a guess was wrong.
import json { Json }
import ./figures { Amount, Figure }
import ./sentences { Sentence }
import ./subjects { Subject }

pub data Correction { context: Text, subject: Subject }

pub Correction is Json

// `from` and `to` are byte offsets in the sheet, and `quote` is what lies between them.
pub data Statement {
  amount: Amount,
  subject: Subject,
  is_corrected: Bool,
  from: Int,
  to: Int,
  quote: Text,
  sentence: Text,
  context: Text,
}

pub fn read(sheet: Str, task_names: [Text], corrections: [Correction]) -> List<Statement> {
  claim every it in result { sheet.slice(it.from, it.to) == it.quote }

  var found = List<Statement>()
  for sentence in sentences.split(sheet) {
    all = figures.find(sentence)
    for figure in all {
      context = context_of(sentence, figure, all)
      guess = subjects.guess(sentence, figure, all, task_names)
      subject = corrections.first_where(it => it.context == context)?.subject else guess
      (from, to) = sentence.span(figure.first, figure.end)
      (start, stop) = sentence.span(0, sentence.tokens.size)
      found.push(Statement {
        amount: figure.amount,
        subject,
        is_corrected: subject != guess,
        from,
        to,
        quote: sheet[from..to],
        sentence: sheet[start..stop].words().list().join(" "),
        context,
      })
    }
  }

  found
}

// A figure's sentence with all of its figures blanked out. So a correction lasts while the numbers
// change, and lapses if the sentence is reworded.
fn context_of(sentence: Sentence, figure: Figure, all: [Figure]) -> Text {
  var words = List<Text>(), at = 0
  for other in all {
    words.extend(sentence.words()[at..other.first])
    words.push(if other == figure { "<this>" } else { "<figure>" })
    at = other.end
  }

  words.extend(sentence.words()[at..])
  words.join(" ")
}
