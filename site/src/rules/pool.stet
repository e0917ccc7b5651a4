// A made-up pool of volunteers. It comes from a fixed seed, so that the researcher and the
// coordinator see the same people.
import random { Rng }
import ./prescreen { Answer, Member, Question }

const size = 1200
const seed = 1879

// Each band has its youngest age, its oldest, and how many in 100 members are in it.
const age_bands = [(17, 17, 4), (18, 19, 50), (20, 22, 31), (23, 29, 10), (30, 55, 5)]

// People who gave one answer are this many times likelier to give another. Without such links,
// requirements would overlap less than they do in a real pool.
table link(earlier: Answer, answer: Answer) -> Int {
  :short_sleep | :much_caffeine => 4
  :short_sleep | :medicated     => 2
  :medicated   | :seizures      => 3
  :color_blind | :man           => 30
  _            | _              => 1
}

pub fn synthetic() -> List<Member> {
  var rng = random.new(seed), members = List<Member>()
  for number in 1..=size { members.push(draw_member(edit rng, number)) }

  members
}

fn draw_member(edit rng: Rng, number: Int) -> Member {
  (youngest, oldest, _) = age_bands[pick(edit rng, age_bands.map(band => band.2))]
  age = youngest + rng.below(oldest - youngest + 1)

  var answers = List<Answer>()
  for question in Question.all {
    choices = question.answers()
    weights = choices.map(choice => weight(choice, answers))
    answers.push(choices[pick(edit rng, weights)])
  }

  Member { number, age, answers }
}

fn weight(answer: Answer, given: [Answer]) -> Int {
  answer.share * (given.map(earlier => link(earlier, answer)).max() else 1)
}

fn pick(edit rng: Rng, weights: [Int]) -> Int {
  rng.weighted(weights.map(weight => F64(weight))) else panic("every weight is zero")
}
