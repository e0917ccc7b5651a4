// What a sheet or a listing states: each figure, where it is, and what it's taken to be about.
import ./bounds
import ./contexts
import ./figures { Amount }
import ./guessing
import ./sentences
import ./spans { Source, Span }
import ./subjects { Subject }
import ./unread

// What she has said to the page's guess of a figure's subject.
pub type Reply = unanswered | same_as_guess | corrected

// `from` and `to` are byte offsets in the source, and `quote` is what lies between them.
pub data Statement {
  source: Source,
  amount: Amount,
  subject: Subject,
  reply: Reply,
  from: Int,
  to: Int,
  quote: Text,
  bare: Text,  // The quote without any "less than".
  // What a fix puts before the new figure, such as "up to ". With none, there's no fix.
  fix_prefix: Text?,
  sentence: Text,
  is_beside_unread_time: Bool,  // Its sentence has a time that wasn't read.
  passage: (Int, Int),  // The offsets of its sentence and the one before, which a fix may join.
  context: Text,  // Its sentence's words, by which a correction knows it.
}

pub fn Statement.is_answered(self) -> Bool { @reply != :unanswered }

pub fn Statement.is_corrected(self) -> Bool { @reply == :corrected }

// She has agreed with the guess for a time or a credit that's checked. No other guess is ever asked
// about, so agreeing with one changes nothing, and isn't shown.
pub fn Statement.is_confirmed(self) -> Bool {
  @reply == :same_as_guess and @subject != :other and @amount is not :sessions(_)
}

pub fn Statement.span(self) -> Span { Span { source: @source, from: @from, to: @to } }

pub fn Statement.shares_sentence(self, other: Statement) -> Bool { @passage == other.passage }

// Each subject is as it was guessed. `corrections.read` adds what she has said.
pub fn guesses(source: Source, text: Str, task_names: [Text]) -> List<Statement> {
  claim every it in result {
    it.source == source and text.slice(it.from, it.to) == it.quote and not it.is_answered()
  }

  var found = List<Statement>(), previous_start = 0
  for sentence in sentences.split(text) {
    (start, stop) = sentence.span(0, sentence.tokens.size)
    all = figures.find(sentence)
    is_beside_unread_time = not all.is_empty() and unread.has_time_outside(sentence, all)
    for figure in all {
      bound = if figure.amount is :under(_) { bounds.before(sentence, figure.first) } else { none }
      (from, to) = sentence.span(bound?.first else figure.first, figure.end)
      found.push(Statement {
        source,
        amount: figure.amount,
        subject: guessing.subject_of(sentence, figure, all, task_names),
        reply: :unanswered,
        from,
        to,
        quote: text[from..to],
        bare: text[sentence.tokens[figure.first].from..to],
        fix_prefix: if bound is some(it) {
          bounds.eased(text, sentence, it, figure.first)
        } else {
          ""
        },
        sentence: sentence.quoted(text),
        is_beside_unread_time,
        passage: (previous_start, stop),
        context: contexts.of(source, sentence, figure, all),
      })
    }

    previous_start = start
  }

  number_repeats(edit found)
  found
}

// Sentences in the same words are told apart by their order. So if one of them comes or goes,
// their corrections lapse, and don't pass to a neighbor.
fn number_repeats(edit found: List<Statement>) {
  var totals = Map<Text, Int>(), seen = Map<Text, Int>()
  for it in found { totals.get_or_insert(it.context, 0) += 1 }

  for edit it in found {
    total = totals.get(it.context) else panic("every context was counted")
    if total == 1 { continue }
    edit nth = seen.get_or_insert(it.context, 0)
    nth += 1
    it.context.add(contexts.repeat_marker(nth, total))
  }
}
