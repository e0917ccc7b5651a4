// Who in the pool meets a study's requirements.
import json { Json }
import ./prescreen { Answer, Member, Question }

pub type Age = Int where 0 <= it <= 120, "Enter an age in whole years."

pub data AgeLimits { youngest: Age, oldest: Age } where youngest <= oldest
pub data AnswerRule { question: Question, refused: List<Answer> }
pub type Requirement = age(AgeLimits) | answer(AnswerRule)

pub Requirement is Json { tag = :member("type") }

// What one requirement does. Dropping it would win back only those whom it excludes `alone`.
pub data Effect { excludes: Int, alone: Int }

pub data Screening {
  pool_size: Int,
  eligible: Int,
  excluded: Int,
  excluded_for_several: Int,
  effects: List<Effect>,  // In the order of the requirements.
}

pub fn Requirement.excludes(self, member: Member) -> Bool {
  claim if self is :age(limits) {
    result == not (limits.youngest <= member.age <= limits.oldest)
  }

  claim if self is :answer(rule) {
    result == any answer in member.answers { rule.refused.has(answer) }
  }

  match self {
    :age(limits) => member.age < limits.youngest or member.age > limits.oldest
    :answer(rule) => member.answers.any(answer => rule.refused.has(answer))
  }
}

fn reason_count(member: Member, requirements: [Requirement]) -> Int {
  claim (result > 0) == requirements.any(requirement => requirement.excludes(member))

  requirements.count(requirement => requirement.excludes(member))
}

pub fn screen(pool: [Member], requirements: [Requirement]) -> Screening {
  // A person is subtracted once, however many requirements exclude them.
  claim result.excluded == pool.count(member => requirements.any(it => it.excludes(member)))
  claim result.pool_size == pool.size and result.eligible == pool.size - result.excluded

  // Everyone who could take part is counted, and nobody else is.
  claim result.eligible == pool.count(member => requirements.all(it => not it.excludes(member)))

  // Each requirement is charged with all whom it excludes, wherever it stands in the list.
  claim result.effects.size == requirements.size
  claim every at in 0..requirements.size {
    result.effects[at].excludes == pool.count(member => requirements[at].excludes(member))
  }

  excluded = pool.count(member => reason_count(member, requirements) > 0)
  Screening {
    pool_size: pool.size,
    eligible: pool.size - excluded,
    excluded,
    excluded_for_several: pool.count(member => reason_count(member, requirements) > 1),
    effects: requirements.map(requirement => effect(pool, requirements, requirement)),
  }
}

fn effect(pool: [Member], requirements: [Requirement], requirement: Requirement) -> Effect {
  Effect {
    excludes: pool.count(member => requirement.excludes(member)),
    alone: pool.count(
      member => requirement.excludes(member) and reason_count(member, requirements) == 1
    ),
  }
}

// Whether this requirement excludes the most people. Several may tie, and none does if nobody is
// excluded.
pub fn Screening.is_toughest(self, at: Size) -> Bool {
  require at < @effects.size
  claim result
    == (@effects[at].excludes > 0
      and every other in @effects { other.excludes <= @effects[at].excludes })

  count = @effects[at].excludes
  count > 0 and not @effects.any(other => other.excludes > count)
}
