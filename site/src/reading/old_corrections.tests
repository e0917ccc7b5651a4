import json
import ../rules/study { Study }
import ../testing/saved_requests { opened, without_bounds }
import ./corrections { Correction }

test "an old correction to a time after “less than” or “under” still applies" {
  study = opened(without_bounds)
  expect study.statements().map(it => (it.amount, it.subject, it.is_corrected()))
    == [(:under(5), :other, true), (:under(3), :other, true)]
}

// Each context is as an earlier version of the page saved it, with nothing to say where it was.
test "an old correction stays with its figure, though the figure is now read differently" {
  (sheet, context, corrected) = each(
    (
      "Rest for three-fourths of an hour.",
      "rest for three - fourths of <this> .",
      "three-fourths of an hour",
    ),
    (
      "Nap one and one-half hours, or 5 minutes.",
      "nap one and <figure> , or <this> .",
      "5 minutes",
    ),
    (
      "Nap two fifths of an hour, or 5 minutes.",
      "nap two fifths of <figure> , or <this> .",
      "5 minutes",
    ),
    ("Tour 1\t1/2 hour", "tour <this>", "1/2 hour"),
    ("Nap: 1 hour\n15 minutes for 3 credits", "nap : <figure> for <this>", "3 credits"),
    ("It takes 5 minutes. It takes 9 minutes.", "it takes <this> . <2 of 2>", "9 minutes"),
    ("It takes a third of an hour. It takes 5 minutes.", "it takes <this> .", "5 minutes"),
    ("There are two 30-minute sessions.", "there are <this> <figure> sessions .", "two"),
    // These had lapsed, or were given for a sum that's no longer read.
    ("It takes a third of an hour.", "it takes <this> .", ""),
    ("It takes about 30 minutes.", "it takes <this> .", ""),
    ("It takes 30 minutes.", "it takes <this> . <1 of 2>", ""),
    ("It takes 30 minutes.", "it takes <this> . <title>", ""),
    ("Nap: 1 hour\n15 minutes", "nap : <this>", ""),
  )
  saved = Study { ..Study(), sheet, corrections: [Correction { context, subject: :session(7) }] }
  study = opened(json.encode(saved))
  expect study.statements().filter(it => it.is_corrected()).map(it => it.quote).join(", ")
    == corrected
  expect Study.read(json.encode(study)) == study
}

test "so does an old correction in the title or the description" {
  words = "It takes 5 minutes. It takes 9 minutes."
  contexts = ["it takes <this> . <title> <2 of 2>", "it takes <this> . <description> <1 of 2>"]
  corrections = contexts.map(context => Correction { context, subject: :other })
  saved = Study { ..Study(), sheet: words, title: words, description: words, corrections }
  study = opened(json.encode(saved))
  expect (study.statements() + study.listing_statements()).map(it => it.is_corrected())
    == [false, false, false, true, true, false]
}
