// Who in the pool meets a study's requirements.
import json { Json }
import ./prescreen { Answer, Member, Question }

// Everyone in the pool is between these, so a limit at either end is no limit.
pub const least_age = 16
pub const greatest_age = 70

pub type Age = Int where least_age <= it <= greatest_age

pub data AgeLimits { youngest: Age, oldest: Age } where youngest <= oldest
pub data AnswerRule { question: Question, refused: List<Answer> }
pub type Requirement = age(AgeLimits) | answer(AnswerRule)

pub Requirement is Json { tag = :member("type") }

// What one requirement does. Dropping it would win back only those whom it excludes `alone`.
pub data Effect { excludes: Int, alone: Int }

pub data Screening {
  pool_size: Int,
  eligible: Int,
  excluded: Int,
  excluded_for_several: Int,
  effects: List<Effect>,  // In the order of the requirements.
}

// A study has at most one requirement with each label.
pub fn Requirement.label(self) -> Text {
  match self {
    :age(_) => "Age"
    :answer(rule) => rule.question.label
  }
}

// Who is accepted, as in "18 to 30".
pub fn Requirement.accepted(self) -> Text {
  match self {
    :age(limits) if limits.oldest == greatest_age => "{limits.youngest} or older"
    :age(limits) => "{limits.youngest} to {limits.oldest}"
    :answer(rule) => {
      kept = rule.question.answers().filter(answer => not rule.refused.has(answer))
      if kept.is_empty() { "Nobody" } else { kept.map(answer => Text(answer.label)).join("; ") }
    }
  }
}

// Each requirement that can be added, as it starts out.
pub fn suggestions() -> List<Requirement> {
  var all: List<Requirement> = [:age(AgeLimits { youngest: 18, oldest: greatest_age })]
  for question in Question.all {
    refused = question.answers().filter(answer => answer.is_usually_refused)
    all.push(:answer(AnswerRule { question, refused }))
  }

  all
}

pub fn AnswerRule.accepting(self, answer: Answer, is_accepted: Bool) -> AnswerRule {
  others = @refused.filter(other => other != answer)
  AnswerRule { question: @question, refused: if is_accepted { others } else { others + [answer] } }
}

pub fn Requirement.excludes(self, member: Member) -> Bool {
  claim if self is :age(limits) {
    result == not (limits.youngest <= member.age <= limits.oldest)
  }

  claim if self is :answer(rule) {
    result == any answer in member.answers { rule.refused.has(answer) }
  }

  match self {
    :age(limits) => member.age < limits.youngest or member.age > limits.oldest
    :answer(rule) => member.answers.any(answer => rule.refused.has(answer))
  }
}

fn reason_count(member: Member, requirements: [Requirement]) -> Int {
  claim (result > 0) == requirements.any(requirement => requirement.excludes(member))

  requirements.count(requirement => requirement.excludes(member))
}

pub fn screen(pool: [Member], requirements: [Requirement]) -> Screening {
  // A person is subtracted once, however many requirements exclude them.
  claim result.excluded == pool.count(member => requirements.any(it => it.excludes(member)))
  claim result.pool_size == pool.size and result.eligible == pool.size - result.excluded

  // Everyone who could take part is counted, and nobody else is.
  claim result.eligible == pool.count(member => requirements.all(it => not it.excludes(member)))

  // Each requirement is charged with all whom it excludes, wherever it stands in the list.
  claim result.effects.size == requirements.size
  claim every at in 0..requirements.size {
    result.effects[at].excludes == pool.count(member => requirements[at].excludes(member))
  }

  excluded = pool.count(member => reason_count(member, requirements) > 0)
  Screening {
    pool_size: pool.size,
    eligible: pool.size - excluded,
    excluded,
    excluded_for_several: pool.count(member => reason_count(member, requirements) > 1),
    effects: requirements.map(requirement => effect(pool, requirements, requirement)),
  }
}

fn effect(pool: [Member], requirements: [Requirement], requirement: Requirement) -> Effect {
  Effect {
    excludes: pool.count(member => requirement.excludes(member)),
    alone: pool.count(
      member => requirement.excludes(member) and reason_count(member, requirements) == 1
    ),
  }
}

// Whether this requirement excludes the most people. Several may tie, and none does if nobody is
// excluded.
pub fn Screening.is_toughest(self, at: Size) -> Bool {
  require at < @effects.size
  claim result
    == (@effects[at].excludes > 0
      and every other in @effects { other.excludes <= @effects[at].excludes })

  count = @effects[at].excludes
  count > 0 and not @effects.any(other => other.excludes > count)
}
