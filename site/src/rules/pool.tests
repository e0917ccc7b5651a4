import ./screening { greatest_age, least_age }

test "the shares of each question's answers come to 100" {
  expect Question.all.all(question => question.answers().sum(answer => answer.share) == 100)
}

test "all 1,200 members have answered each question once" {
  members = synthetic()
  expect members.size == 1200
  expect members.all(member => least_age <= member.age <= greatest_age)
  expect members.all(member => member.answers.map(answer => answer.question) == Question.all)
}

test "every answer is about as common as its share says" {
  members = synthetic()
  for answer in Answer.all {
    percent = members.count(member => member.answers.has(answer)) / 12
    expect (percent - answer.share).abs() <= 7
  }
}

test "short sleepers drink more caffeine" {
  tired = synthetic().filter(member => member.answers.has(:short_sleep))
  expect tired.count(member => member.answers.has(:much_caffeine)) * 3 > tired.size
}
