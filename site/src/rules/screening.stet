// Who in the pool meets a study's requirements.
import json { Json }
import ./prescreen { Answer, Member, Question }

// Everyone in the pool is between these, so a limit at either end is no limit.
pub const least_age = 16
pub const greatest_age = 70

const adult_age = 18

pub type Age = Int where least_age <= it <= greatest_age

pub data AgeLimits { youngest: Age, oldest: Age } where youngest <= oldest
pub data AnswerRule { question: Question, refused: List<Answer> }
pub type Requirement = age(AgeLimits) | answer(AnswerRule)

pub Requirement is Json { tag = :member("type") }

// What one requirement does. Dropping it would win back only those whom it excludes `alone`.
pub data Effect { excludes: Int, alone: Int }

// It remembers what was screened, so that its counts can't be passed off as another study's.
pub type Screening {
  pub readonly pool: ProofOnly<List<Member>>,
  pub readonly requirements: List<Requirement>,
  pub readonly pool_size: Int,
  pub readonly eligible: Int,
  pub readonly minors: Int,  // They're among the eligible.
  pub readonly excluded: Int,
  pub readonly excluded_for_several: Int,
  pub readonly effects: List<Effect>,  // In the order of the requirements.
}
  claim @pool_size == @pool.size and @effects.size == @requirements.size

  claim @eligible == qualifying(@pool, @requirements)
  claim @minors == qualifying_minors(@pool, @requirements)

// A study has at most one requirement with each label.
pub fn Requirement.label(self) -> Text {
  match self {
    :age(_) => "Age"
    :answer(rule) => rule.question.label
  }
}

// Who is accepted, as in "18 to 30".
pub fn Requirement.accepted(self) -> Text {
  match self {
    :age(limits) if limits.oldest == greatest_age => "{limits.youngest} or older"
    :age(limits) => "{limits.youngest} to {limits.oldest}"
    :answer(rule) => {
      kept = rule.question.answers().filter(answer => not rule.refused.has(answer))
      if kept.is_empty() { "Nobody" } else { kept.map(answer => Text(answer.label)).join("; ") }
    }
  }
}

// The page keeps this true, but a file may have been edited by hand. An answer to another question
// would exclude people without being listed.
pub fn Requirement.keeps_to_its_question(self) -> Bool {
  :answer(rule) = self else return true
  rule.refused.all(answer => answer.question == rule.question)
}

// Each requirement that can be added, as it starts out.
pub fn suggestions() -> List<Requirement> {
  var all: List<Requirement> = [:age(AgeLimits { youngest: adult_age, oldest: greatest_age })]
  for question in Question.all {
    refused = question.answers().filter(answer => answer.is_usually_refused)
    all.push(:answer(AnswerRule { question, refused }))
  }

  all
}

pub fn AnswerRule.accepting(self, answer: Answer, is_accepted: Bool) -> AnswerRule {
  others = @refused.filter(other => other != answer)
  AnswerRule { question: @question, refused: if is_accepted { others } else { others + [answer] } }
}

pub fn Requirement.excludes(self, member: Member) -> Bool {
  claim if self is :age(limits) {
    result == not (limits.youngest <= member.age <= limits.oldest)
  }

  claim if self is :answer(rule) {
    result == any answer in member.answers { rule.refused.has(answer) }
  }

  match self {
    :age(limits) => member.age < limits.youngest or member.age > limits.oldest
    :answer(rule) => member.answers.any(answer => rule.refused.has(answer))
  }
}

fn reason_count(member: Member, requirements: [Requirement]) -> Int {
  claim (result > 0) == requirements.any(requirement => requirement.excludes(member))

  requirements.count(requirement => requirement.excludes(member))
}

// How many of the pool meet every one of these requirements.
pub spec fn qualifying(pool: [Member], requirements: [Requirement]) -> Int {
  pool.count(member => requirements.all(it => not it.excludes(member)))
}

pub spec fn qualifying_minors(pool: [Member], requirements: [Requirement]) -> Int {
  pool.count(member => member.age < 18 and requirements.all(it => not it.excludes(member)))
}

pub fn screen(pool: [Member], requirements: [Requirement]) -> Screening {
  claim result.pool == pool and result.requirements == requirements

  // A person is subtracted once, however many requirements exclude them.
  claim result.excluded == pool.count(member => requirements.any(it => it.excludes(member)))
  claim result.pool_size == pool.size and result.eligible == pool.size - result.excluded

  // Everyone who could take part is counted, and nobody else is.
  claim result.eligible == qualifying(pool, requirements)

  // Each requirement is charged with all whom it excludes, wherever it stands in the list.
  claim result.effects.size == requirements.size
  claim every at in 0..requirements.size {
    result.effects[at].excludes == pool.count(member => requirements[at].excludes(member))
  }

  // Dropping a requirement wins back just as many people as the page says.
  claim every at in 0..requirements.size {
    qualifying(pool, requirements.without(at)) == result.eligible + result.effects[at].alone
  }

  // Each excluded person is in one group: that of their only reason, or that of several reasons.
  claim result.effects.sum(it => it.alone) + result.excluded_for_several == result.excluded

  prove every at in 0..requirements.size {
    qualifying(pool, requirements.without(at))
      == qualifying(pool, requirements) + excluded_alone(pool, requirements, requirements[at])
  } by {
    dropping_wins_back(pool, requirements, at)
  }

  proof groups_add_up(pool, requirements)
  prove requirements.map(it => effect(pool, requirements, it)).sum(it => it.alone)
    == requirements.sum(it => excluded_alone(pool, requirements, it))

  excluded = pool.count(member => reason_count(member, requirements) > 0)
  Screening {
    pool: proof_only(pool),
    requirements,
    pool_size: pool.size,
    eligible: pool.size - excluded,
    minors: pool.count(
      member => member.age < adult_age and reason_count(member, requirements) == 0
    ),
    excluded,
    excluded_for_several: pool.count(member => reason_count(member, requirements) > 1),
    effects: requirements.map(requirement => effect(pool, requirements, requirement)),
  }
}

fn effect(pool: [Member], requirements: [Requirement], requirement: Requirement) -> Effect {
  claim result.alone == excluded_alone(pool, requirements, requirement)

  Effect {
    excludes: pool.count(member => requirement.excludes(member)),
    alone: pool.count(
      member => requirement.excludes(member) and reason_count(member, requirements) == 1
    ),
  }
}

// Whether this requirement excludes the most people. Several may tie, and none does if nobody is
// excluded.
pub fn Screening.is_toughest(self, at: Size) -> Bool {
  require at < @effects.size
  claim result
    == (@effects[at].excludes > 0
      and every other in @effects { other.excludes <= @effects[at].excludes })

  count = @effects[at].excludes
  count > 0 and not @effects.any(other => other.excludes > count)
}

// The rest of this file proves the claims of `screen` about those who are excluded for one reason.

spec fn reasons(member: Member, requirements: [Requirement]) -> Int {
  requirements.count(it => it.excludes(member))
}

spec fn excluded_alone(
  pool: [Member],
  requirements: [Requirement],
  requirement: Requirement,
) -> Int {
  pool.count(member => requirement.excludes(member) and reasons(member, requirements) == 1)
}

proof fn dropping_wins_back(pool: [Member], requirements: [Requirement], at: Int) {
  require 0 <= at < requirements.size
  claim qualifying(pool, requirements.without(at))
    == qualifying(pool, requirements) + excluded_alone(pool, requirements, requirements[at])

  if pool.last() is some(member) {
    dropping_wins_back(pool[..pool.size - 1], requirements, at)
    prove reasons(member, requirements.without(at))
      == reasons(member, requirements) - Int(requirements[at].excludes(member))
  }
}

proof fn groups_add_up(pool: [Member], requirements: [Requirement]) {
  claim requirements.sum(it => excluded_alone(pool, requirements, it))
    == pool.count(member => reasons(member, requirements) == 1)

  sum_by_rows_or_columns(
    requirements,
    pool,
    (it, member) => Int(it.excludes(member) and reasons(member, requirements) == 1),
    it => excluded_alone(pool, requirements, it),
    member => Int(reasons(member, requirements) == 1),
  )
}
