// The questionnaire that everyone fills in when they join the pool.

pub table Question | label: Str {
  english          | "English"
  sleep            | "Usual sleep"
  caffeine         | "Caffeine"
  medication       | "Medication"
  hand             | "Handedness"
  vision           | "Vision"
  color_vision     | "Color vision"
  hearing          | "Hearing"
  neurology        | "Neurological history"
  scanner          | "MRI safety"
  gender           | "Gender"
  experience       | "Similar studies"
}

// `share` is how many in 100 give the answer, before the links between answers that pool.stet adds.
// A new requirement starts by refusing the answers that studies usually do.
pub table Answer | question: Question | label: Str             | share: Int | is_usually_refused: Bool {
  native         | :english           | "First language"       | 74         | false
  fluent         | :english           | "Fluent"               | 20         | false
  learning       | :english           | "Still learning"       | 6          | true
  long_sleep     | :sleep             | "7 hours or more"      | 48         | false
  fair_sleep     | :sleep             | "6 to 7 hours"         | 34         | false
  short_sleep    | :sleep             | "Under 6 hours"        | 18         | true
  no_caffeine    | :caffeine          | "None"                 | 25         | false
  some_caffeine  | :caffeine          | "1 or 2 cups a day"    | 57         | false
  much_caffeine  | :caffeine          | "3 or more cups a day" | 18         | true
  unmedicated    | :medication        | "Nothing psychoactive" | 87         | false
  medicated      | :medication        | "Psychoactive"         | 13         | true
  right_hand     | :hand              | "Right"                | 88         | false
  left_hand      | :hand              | "Left"                 | 10         | true
  either_hand    | :hand              | "Either"               | 2          | true
  normal_vision  | :vision            | "Normal"               | 46         | false
  glasses        | :vision            | "Glasses"              | 32         | false
  contacts       | :vision            | "Contact lenses"       | 19         | false
  poor_vision    | :vision            | "Uncorrected"          | 3          | true
  full_color     | :color_vision      | "Typical"              | 99         | false
  color_blind    | :color_vision      | "Color-blind"          | 1          | true
  normal_hearing | :hearing           | "Normal"               | 96         | false
  poor_hearing   | :hearing           | "Hearing loss"         | 4          | true
  no_history     | :neurology         | "None"                 | 87         | false
  concussion     | :neurology         | "Concussion"           | 11         | true
  seizures       | :neurology         | "Seizures"             | 2          | true
  scannable      | :scanner           | "Safe to scan"         | 84         | false
  metal          | :scanner           | "Metal in the body"    | 9          | true
  claustrophobic | :scanner           | "Claustrophobic"       | 7          | true
  woman          | :gender            | "Woman"                | 66         | false
  man            | :gender            | "Man"                  | 30         | false
  nonbinary      | :gender            | "Nonbinary"            | 4          | false
  newcomer       | :experience        | "Has done none"        | 78         | false
  veteran        | :experience        | "Has done one"         | 22         | true
}

pub fn Question.answers(self) -> List<Answer> {
  Answer.all.filter(answer => answer.question == self)
}

// A member has one answer to each question.
pub data Member { number: Int, age: Int, answers: List<Answer> }
