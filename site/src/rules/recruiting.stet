// How many people to recruit, so that enough of them finish.

pub type Goal = Int where 1 <= it <= 10_000
pub type Dropout = Int where 0 <= it <= 90, "Enter a whole percentage from 0 to 90."

pub const goal_allowed = "Enter a whole number from 1 to 10,000."

pub data Target {
  recruits: Int,
  recruits_each: Int,  // In each condition.
  finishers: Int,
  finishers_each: Int,
}

// Part of a person is no use to a study, so a part who drops out counts as a whole one.
spec fn left_after(dropout: Int, recruits: Int) -> Int { recruits * (100 - dropout) / 100 }

// The dropout is taken from each condition separately. Padding the whole sample and then dividing
// it could leave every condition a fraction of a person short.
pub fn target(goal: Goal, dropout: Dropout, conditions: Size) -> Target {
  require conditions >= 1

  // The recruits divide evenly among the conditions.
  claim result.recruits == result.recruits_each * conditions

  // Those who are left after the dropout meet the goal.
  claim result.finishers_each == left_after(dropout, result.recruits_each)
  claim result.finishers == result.finishers_each * conditions and result.finishers >= goal

  // One fewer in each condition wouldn't do, so no volunteer is asked for needlessly.
  claim left_after(dropout, result.recruits_each - 1) * conditions < goal

  // However it's rounded, the study is never left short of people.
  claim result.recruits * (100 - dropout) >= goal * 100

  staying = 100 - dropout
  goal_each = goal.ceil_div(conditions)
  recruits_each = (goal_each * 100).ceil_div(staying)
  finishers_each = recruits_each * staying / 100
  Target {
    recruits: recruits_each * conditions,
    recruits_each,
    finishers: finishers_each * conditions,
    finishers_each,
  }
}
