# Reviews

## 9 January 2027, at 6bb5cb5

Three bugs, all in how the consent sheet's figures are read. None in the sums, the timetable or saving.

### What was tried

- The built page in Chromium, with real keys and clicks: odd numbers, half-typed dates and hours, Undo while typing, two tabs, opening a file twice, a file cut short, and getting a replaced request back.
- 100 random studies, ticked and unticked, against a model written for this review. The CSV, recruits, advertised minutes, participant hours and lateness all matched.
- The largest study, whose 400,000 rows download in a second, and a sheet of 90 KB, at about 0.2 s a key.
- About 100 sentences that a sheet might have. Also 150,000 jumbled ones with their buttons pressed, which gave no panic.
- About 12,000 ticked studies, against the same studies with each slot stretched over its wait. That's the first gap below.

### Bugs

Each starts from the first visit's example, with its three buttons pressed, so that it's "Ready to send". Session 1's tasks take 58 minutes and both sessions' take 71. The sessions earn 1 and 0.5 credits.

**1. A promise of part of an hour passes as a whole hour.**

- Input: change "about 60 minutes" to "three-fourths of an hour", "two thirds of an hour" or "half of one hour".
- Right answer: a problem, as "three quarters of an hour" gets. These promise 45, 40 and 30 minutes for 58 minutes of tasks, which is what SPEC.md says is caught. At the least, a caution that the time wasn't checked.
- What it did: it marked "an hour" or "one hour" as "Agrees with the design", and stamped the request "Ready to send", with no caution and no "Not checked" line for it.
- Also: "1⁄2 hour", with the fraction slash U+2044, is read as "2 hour", and is ready with a caution that it's too long. "A third of an hour" is a problem, but as "an hour" for session 3.

**2. "One and one-half" is read as a half, so a false credit passes and a button spoils a true one.**

- Input: change the credit's sentence to "Session 1 earns 1 credit. Session 2 earns one and one-half credits."
- Right answer: a problem, since it promises 1.5 credits for a session that earns 0.5.
- What it did: "Agrees with the design" and "Ready to send", with no caution.
- Input: change "1.5 credits" to "one and one-half credits", "1 and 1/2 credits" or "1-1/2 credits".
- Right answer: no finding, since each is the 1.5 that's offered.
- What it did: a problem, such as "The consent sheet says “one-half credits” for the whole study, but you offer 1.5 credits." Its button left "You will receive one and 1.5 credits", "1 and 1.5 credits" and "1-1.5 credits", and each was then "Ready to send".
- Times too: the true "The study takes one and one-quarter hours." is a problem, and its button leaves "one and 75 minutes".

**3. "1 hour, 15 minutes" is read as two promises, and the buttons write the time twice.**

- Input: add "The study takes 1 hour, 15 minutes." or "The study takes 1 hr. 15 min."
- Right answer: no finding, since that's the 75 minutes that are advertised.
- What it did: two problems, that the hour and the 15 minutes are each too short for the whole study. Their buttons left "The study takes 75 minutes, 75 minutes." and "The study takes 75 minutes. 75 minutes.", and each was then "Ready to send".

### Gaps for the owner to decide

Each was seen. README.md names it, or the limit that it comes from.

- **Ticking the box can make a study that fits months late.** README.md says that it "now and then leaves days empty". Take four conditions, a goal of 32, no dropout, and three lab sessions for one person at a time: 40 minutes, 60 minutes 60 days later, and 55 minutes 3 days after that. The lab is open on weekdays from 09:00 to 16:00 with a reset of 5, from 1 February to 30 April 2027. Unticked, it ends on 23 April. Ticked, it ends on 17 June with 10 recruits late, and the lab is empty from 13 February to 1 April. Yet it can fit on the quarter hour: advertise session 2 as 70 minutes, and it ends on 26 April. Of 11,732 random studies with two to four conditions and gaps of up to 90 days, 61 ended later than with longer slots. Nine of those were over six weeks later, and two more had no timetable at all. Nothing tells her that the order of the slots is why.
- **A wrong credit or count of sessions that isn't read gets no caution,** as an unread time does. In the example, "There are three lab sessions" is ready, and so is adding "You will earn 3 class credits."
- **Figures aren't added up, so a button can double the credit.** The true "You will receive 1 credit for the lab and 0.5 credits for the online test" is guessed to be twice about the whole study. Its two buttons leave "1.5 credits for the lab and 1.5 credits for the online test", which is ready.
- **Any time can stand in for the length.** In the example, "The first session is in the lab and pays 10 dollars an hour" is ready with no caution, though session 1 then has no length. In a study of 55 minutes, "Do not drink coffee for 2 hours" counts as its length, with a caution whose button would rewrite that instruction.
- **Short promises that README.md lists still pass without a word:** "<58 minutes" and "shorter than 58 minutes" for 58 minutes of tasks, and, beside a true time, "It takes 30m" and "If you consent the study will take 5 minutes".
- **A topic passes on its word alone,** even in "you cannot withdraw", "not confidential" and "Remove contact lenses".
- **Only the last replaced request is kept.** Write a request, open a file, edit it and open a file again, and after a reload the first is gone.
