# Reviews

## 9 January 2027, at 6bb5cb5

Three bugs, all in how the consent sheet's figures are read. None in the sums, the timetable or saving.

### What was tried

- The built page in Chromium, with real keys and clicks: odd numbers, half-typed dates and hours, Undo while typing, two tabs, opening a file twice, a file cut short, and getting a replaced request back.
- 100 random studies, ticked and unticked, against a model written for this review. The CSV, recruits, advertised minutes, participant hours and lateness all matched.
- The largest study, whose 400,000 rows download in a second, and a sheet of 90 KB, at about 0.2 s a key.
- About 100 sentences that a sheet might have. Also 150,000 jumbled ones with their buttons pressed, which gave no panic.
- About 12,000 ticked studies, against the same studies with each slot stretched over its wait. That's the first gap below.

### Bugs

Each starts from the first visit's example, with its three buttons pressed, so that it's "Ready to send". Session 1's tasks take 58 minutes and both sessions' take 71. The sessions earn 1 and 0.5 credits.

**1. A promise of part of an hour passes as a whole hour.**

- Input: change "about 60 minutes" to "three-fourths of an hour", "two thirds of an hour" or "half of one hour".
- Right answer: a problem, as "three quarters of an hour" gets. These promise 45, 40 and 30 minutes for 58 minutes of tasks, which is what SPEC.md says is caught. At the least, a caution that the time wasn't checked.
- What it did: it marked "an hour" or "one hour" as "Agrees with the design", and stamped the request "Ready to send", with no caution and no "Not checked" line for it.
- Also: "1⁄2 hour", with the fraction slash U+2044, is read as "2 hour", and is ready with a caution that it's too long. "A third of an hour" is a problem, but as "an hour" for session 3.

**2. "One and one-half" is read as a half, so a false credit passes and a button spoils a true one.**

- Input: change the credit's sentence to "Session 1 earns 1 credit. Session 2 earns one and one-half credits."
- Right answer: a problem, since it promises 1.5 credits for a session that earns 0.5.
- What it did: "Agrees with the design" and "Ready to send", with no caution.
- Input: change "1.5 credits" to "one and one-half credits", "1 and 1/2 credits" or "1-1/2 credits".
- Right answer: no finding, since each is the 1.5 that's offered.
- What it did: a problem, such as "The consent sheet says “one-half credits” for the whole study, but you offer 1.5 credits." Its button left "You will receive one and 1.5 credits", "1 and 1.5 credits" and "1-1.5 credits", and each was then "Ready to send".
- Times too: the true "The study takes one and one-quarter hours." is a problem, and its button leaves "one and 75 minutes".

**3. "1 hour, 15 minutes" is read as two promises, and the buttons write the time twice.**

- Input: add "The study takes 1 hour, 15 minutes." or "The study takes 1 hr. 15 min."
- Right answer: no finding, since that's the 75 minutes that are advertised.
- What it did: two problems, that the hour and the 15 minutes are each too short for the whole study. Their buttons left "The study takes 75 minutes, 75 minutes." and "The study takes 75 minutes. 75 minutes.", and each was then "Ready to send".

### Gaps for the owner to decide

Each was seen. README.md names it, or the limit that it comes from.

- **Ticking the box can make a study that fits months late.** README.md says that it "now and then leaves days empty". Take four conditions, a goal of 32, no dropout, and three lab sessions for one person at a time: 40 minutes, 60 minutes 60 days later, and 55 minutes 3 days after that. The lab is open on weekdays from 09:00 to 16:00 with a reset of 5, from 1 February to 30 April 2027. Unticked, it ends on 23 April. Ticked, it ends on 17 June with 10 recruits late, and the lab is empty from 13 February to 1 April. Yet it can fit on the quarter hour: advertise session 2 as 70 minutes, and it ends on 26 April. Of 11,732 random studies with two to four conditions and gaps of up to 90 days, 61 ended later than with longer slots. Nine of those were over six weeks later, and two more had no timetable at all. Nothing tells her that the order of the slots is why.
- **A wrong credit or count of sessions that isn't read gets no caution,** as an unread time does. In the example, "There are three lab sessions" is ready, and so is adding "You will earn 3 class credits."
- **Figures aren't added up, so a button can double the credit.** The true "You will receive 1 credit for the lab and 0.5 credits for the online test" is guessed to be twice about the whole study. Its two buttons leave "1.5 credits for the lab and 1.5 credits for the online test", which is ready.
- **Any time can stand in for the length.** In the example, "The first session is in the lab and pays 10 dollars an hour" is ready with no caution, though session 1 then has no length. In a study of 55 minutes, "Do not drink coffee for 2 hours" counts as its length, with a caution whose button would rewrite that instruction.
- **Short promises that README.md lists still pass without a word:** "<58 minutes" and "shorter than 58 minutes" for 58 minutes of tasks, and, beside a true time, "It takes 30m" and "If you consent the study will take 5 minutes".
- **A topic passes on its word alone,** even in "you cannot withdraw", "not confidential" and "Remove contact lenses".
- **Only the last replaced request is kept.** Write a request, open a file, edit it and open a file again, and after a reload the first is gone.

## 9 January 2027, a second review, at d7d604e

Four more bugs: three in how the consent sheet is read and reworded, and one in corrections. None in the rest of the page. The code hasn't changed since the review above, so its three are still open.

### What was tried

All of it was on the built page, in Chromium, and in places that the review above doesn't list.

- Eligibility: all 13 requirements at once, the age handles pushed into each other, and the members' table, filtered and on its last page while the requirements changed.
- Moving tasks by mouse and by keyboard, with a number half typed and with Undo in the middle. Closed dates that overlap or aren't real. Odd condition names in the CSV.
- The copied request, printing in dark mode, every step at 360 pixels wide, emoji and composed Japanese in the sheet, old and hand-edited files, and storage that's unreadable or full.
- 40 runs of 120 random edits across the steps. Undo went back to the start each time, Redo came back to the end, and a reload showed the same page.
- 250 random ticked studies, with up to eight conditions and sessions, timed at a key. The slowest took 66 ms.
- Corrections as the sheet is edited, and about 80 wordings with totals, rates, lists and tables, with their buttons pressed.

### Bugs

Each starts from the first visit's example, with its three buttons pressed. Its tasks take 58 and 13 minutes, and it's advertised as 60 and 15. The sessions earn 1 and 0.5 credits. "The times" are the sheet's two sentences from "The first session" to "takes 15 minutes."

**4. A button cuts a true total down to the last session's time, and the request is ready.**

- Input: replace the times with "Session 1 takes 60 minutes and session 2 takes 15 minutes, totaling 75 minutes." Or end it with ", which is 75 minutes in all."
- Right answer: no finding, as with "for a total of 75 minutes". At the least, no button that writes a promise of 15 minutes for 71 minutes of tasks, which is what SPEC.md says is caught. README.md allows for a wrong guess, but here the page itself makes a true sheet false.
- What it did: a caution that "75 minutes" is too long for session 2. Its button left "totaling 15 minutes" and "15 minutes in all". The request was "Ready to send", with no caution and no "Not checked" line for it.
- Credits too: the true "Session 1 earns 1 credit and session 2 earns 0.5 credits, totaling 1.5 credits." is a problem. Its button leaves "totaling 0.5 credits", which is ready.

**5. The pool's own rate is called a wrong credit, and the button doubles or triples it.**

- Input: choose the rate "1 credit per hour", and press the buttons, so that the study earns 2 credits. Add "Credit is given at 1 credit per hour." to the sheet.
- Right answer: no problem. Those are the page's own words for the rate, and README.md says that a rate is listed as "Not checked".
- What it did: the problem "The consent sheet says “1 credit” for the whole study, but you offer 2 credits." Its button left "2 credits per hour", which was "Ready to send". The only caution was that the sentence's time wasn't checked.
- Input: at the example's own rate, replace the credit's sentence with the true "For every 30 minutes, you will receive 0.5 credits."
- What it did: a problem, whose button left "For every 30 minutes, you will receive 1.5 credits." That was ready with no caution, and only the "30 minutes" was listed as "Not checked".
- Also: "1 credit for each hour of participation" and "1 credit/hour" go the same way. The buttons turn "You get 1 credit an hour." into "You get 1.5 credits 75 minutes."

**6. Numbers on separate lines, or in separate cells, are added into one time, so a short promise passes.**

- Input: replace the times with these two lines.

      Total time: 1 hour
      15 minutes of this is online.

- Right answer: a problem, as the first line gets by itself. It promises 60 minutes for 71 minutes of tasks.
- What it did: it read one figure of 75 minutes, and the request was "Ready to send", with no caution and no "Not checked" line for it.
- Input: replace the times with a pasted table, where ⇥ is a tab.

      Session 1⇥1/2 hour
      Session 2⇥15 minutes

- Right answer: a problem, as "Session 1: 1/2 hour" gets. It promises 30 minutes for 58.
- What it did: it read "1 1/2 hour" for each session, and was ready, with a caution that this is too long. The button erased the session's number, and left "Session 60 minutes".
- Also: the button turns the true row "Session 2⇥1/4 hour⇥1/2 credit" into "Session 60 minutes credit", which is ready.

**7. A correction that has lapsed comes back on another figure, and lets a short promise off.**

- Input: add the line "A tour of the lab is optional. It takes 5 minutes.", and correct its figure to "something else". Add the line "The study is short. It takes 30 minutes." The correction lapses, and both figures are problems. Then delete the line about the tour.
- Right answer: "30 minutes" is still a problem. README.md says that a correction belongs to one figure, and lapses if another sentence in the same words comes or goes.
- What it did: "Ready to send". The request told the coordinator "The researcher says that “30 minutes” is about something else", which she never said. A reload before the deletion didn't prevent it.

### Gaps for the owner to decide

Each was seen. These are beside the seven above.

- **A button trusts the guess, unless the guess is a task.** So buttons spoil other true sheets, which are then ready. "The lab visit takes 60 minutes. The online session takes 15 minutes." becomes 60 and 60. "Day 1 takes 60 minutes. Day 2 takes 15 minutes." becomes 75 and 75. "If you do not show up, you will lose 1 credit" becomes a penalty of 1.5. She can correct the guess first, but that's on the Consent step, and the button is beside every step.
- **Where a word and its digits disagree, only the smaller is checked.** That's the safe side for a time, but "three (1.5) credits" and "three (2) sessions" are ready without a word. She could get there by updating only the digits.
- **The sheet's ages, requirements and places aren't compared with the study's.** In the example, adding "You must be 21 or older and right-handed. Both sessions are online." is ready, with no caution. The request beside it says 18 to 30, and that session 1 is in the lab. README.md doesn't promise this check, but "What still gets through" doesn't name it.
