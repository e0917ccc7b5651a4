fn refusing(answer: Answer) -> Requirement {
  :answer(AnswerRule { question: answer.question, refused: [answer] })
}

fn adults() -> Requirement { :age(AgeLimits { youngest: 18, oldest: 30 }) }

fn six_people() -> List<Member> {
  [
    Member { number: 1, age: 18, answers: [:right_hand, :native] },
    Member { number: 2, age: 30, answers: [:right_hand, :native] },
    Member { number: 3, age: 17, answers: [:left_hand, :learning] },
    Member { number: 4, age: 20, answers: [:left_hand, :native] },
    Member { number: 5, age: 31, answers: [:right_hand, :native] },
    Member { number: 6, age: 20, answers: [:left_hand, :learning] },
  ]
}

test "someone who is excluded for three reasons is subtracted once" {
  found = screen(six_people(), [adults(), refusing(:left_hand), refusing(:learning)])
  expect (found.eligible, found.excluded, found.excluded_for_several) == (2, 4, 2)
  expect found.effects.map(it => (it.excludes, it.alone)) == [(2, 1), (3, 1), (2, 0)]
  expect [0, 1, 2].map(at => found.is_toughest(at)) == [false, true, false]
}

test "requirements can tie for toughest, but not by excluding nobody" {
  tied = screen(six_people(), [adults(), refusing(:learning)])
  expect tied.is_toughest(0) and tied.is_toughest(1)
  expect not screen(six_people(), [refusing(:metal)]).is_toughest(0)
}

test "an empty pool, and no requirements" {
  expect screen([], [adults()]).eligible == 0
  expect screen(six_people(), []).eligible == 6
}

test "dropping a requirement wins back just those whom it alone excludes" (refused: List<Answer>) {
  requirements = [adults(), refusing(:left_hand)] + refused.map(refusing)
  found = screen(six_people(), requirements)
  expect found.effects.sum(it => it.alone) + found.excluded_for_several == found.excluded
  for at, it in found.effects {
    var others = copy requirements
    _ = others.remove(at)
    expect screen(six_people(), others).eligible == found.eligible + it.alone
  }
}

test "a requirement that refuses every answer says so" {
  rule = AnswerRule { question: :hearing, refused: [:normal_hearing, :poor_hearing] }
  expect Requirement.answer(rule).accepted() == "Nobody"
}

test "a minor is counted only if no requirement excludes them" {
  expect screen(six_people(), []).minors == 1
  expect screen(six_people(), [refusing(:left_hand)]).minors == 0
  expect screen(six_people(), [adults()]).minors == 0
}
