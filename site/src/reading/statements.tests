fn subjects_in(sheet: Str) -> Text {
  guesses(:sheet, sheet, ["Nap", "Study", "Word recall", "5-minute break"])
    .map(it => match it.subject {
      :whole_study => "whole"
      :each_session => "each"
      :session(number) => "{number}"
      :task(name) => name
      :other => "other"
    })
    .join(", ")
}

fn expect_all(cases: [(Str, Str)]) {
  for (sheet, expected) in cases { expect (sheet, subjects_in(sheet)) == (sheet, expected) }
}

test "promises about the whole study" {
  expect_all([
    ("You will be done within 30 minutes.", "whole"),
    ("Taking part takes 30 minutes.", "whole"),
    ("The nap study takes 30 minutes.", "whole"),
    ("This two-session study takes 60 minutes.", "whole, whole"),
    ("This multi-visit experiment takes 60 minutes, for 1 credit.", "whole, whole"),
    ("The study takes an hour with the nap.", "whole"),
    ("It takes 30 minutes before lunch.", "whole"),
    ("It will not take more than 30 minutes.", "whole"),
    ("There are two sessions of 60 minutes in total.", "whole, whole"),
    ("You'll get 1 credit for this 45-minute study.", "whole, whole"),
    ("The study takes up to 720 minutes.", "whole"),
    ("You will be finished 30 minutes after you arrive.", "whole"),
    ("The study will not last longer than 30 minutes after it begins.", "whole"),
    ("Including the nap the study takes 30 minutes.", "whole"),
    ("The study takes an hour because of the nap.", "whole"),
    ("Session 1 takes 30 minutes, and both take 50 minutes.", "1, whole"),
    ("You'll give 14 hours in total.", "whole"),
  ])
}

test "promises about sessions" {
  expect_all([
    ("Session 1 takes 45 minutes and session two 20 minutes, 65 minutes in total.", "1, 2, whole"),
    ("It's 45 minutes for the first lab session and 20 minutes for the second.", "1, 2"),
    ("Session 1, which includes a nap, takes 45 minutes and earns 1 credit.", "1, 1"),
    ("Part 2 - 30 minutes\nVisit 3 (half an hour)", "2, 3"),
    ("The session with the nap takes 30 min. and earns .5 credit.", "each, each"),
    ("Sessions last 30 minutes. Both sessions take 30 minutes each.", "each, each"),
    ("The 2nd session takes place 24 hours after session 1 and takes 15 minutes.", "other, 2"),
    ("You get 1 credit for session 1 and session 2 earns half a credit.", "1, 2"),
    ("Session 1 is in the lab and session 2 takes 15 minutes.", "2"),
    ("Session 1 (an hour), which is followed by session 2 (15 minutes), is first.", "1, 2"),
    ("Session 1 takes a total of 45 minutes.", "1"),
    ("The study has two 30-minute sessions.", "whole, each"),
    ("The study takes 30 minutes per session, for 0.5 credits each.", "each, each"),
    ("You'll get 1 credit for each 45-minute session.", "each, each"),
  ])
}

test "promises about tasks" {
  expect_all([
    ("In session 1 you'll take a 20-minute nap, and word recall (5 minutes).", "Nap, Word recall"),
    ("In session 1 you will nap for 20 minutes.", "Nap"),
    ("Session 1 has a 5-minute break.", "5-minute break"),
  ])
}

test "figures that promise nothing" {
  expect_all([
    ("Avoid caffeine for 4 hours before session 1, and arrive 5 minutes early.", "other, other"),
    ("Do not take aspirin for 4 hours before you come.", "other"),
    ("Credit takes 48 hours to appear.", "other"),
    ("You'll get 1 hour of research credit, with 2 hours' notice.", "other, other"),
    ("Credit is granted within 48 hours.", "other"),
    ("The pool pays 0.5 credits per half hour, or $10 an hour.", "other, other, other"),
    ("You get 0.5 credits if you choose to leave early.", "other"),
    ("You get 0.5 credits for every 30 minutes per session.", "other, other"),
    ("Come back 2 hours after the session ends.", "other"),
    ("If, for any reason, you start and then withdraw, you get 0.5 credits.", "other"),
    ("At the end of the study you get an email 2 hours later.", "other"),
    ("Credit is posted over 2 hours after the session.", "other"),
    ("If you miss one session, you still get 0.5 credits.", "other, other"),
  ])
}

type Pick = Int where 0 <= it < 43

test "statements come in order and never overlap, however the words are jumbled" (
  picks: List<Pick>,
) {
  words = "1 30 two half a an and - to between hour minutes credit session sessions first , . nap per of single ½ é _ * : long part study each which if leave ends after 2/3 second less than under little not".words()
    .list()
  sheet = picks.map(at => words[at]).join(" ").replace(" - ", each(" - ", "-"))
  var end = 0
  for statement in guesses(:sheet, sheet, ["Nap"]) {
    expect end <= statement.from and sheet[statement.from..statement.to] == statement.quote
    end = statement.to
  }
}
