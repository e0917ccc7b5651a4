expect [0, 1, 60, 61, 90, 72_000].map(hours) == ["0", "0.1", "1", "1.1", "1.5", "1,200"]

expect [0, 25, 100, 150, 1000, 120_000].map(units => credits(Credits.units(units)))
  == ["0 credits", "0.25 credits", "1 credit", "1.5 credits", "10 credits", "1,200 credits"]

expect listed([], "or") == ""
expect listed(["tea"], "or") == "tea"
expect listed(["tea", "coffee", "cola"], "or") == "tea, coffee or cola"

test "credits are written exactly" (units: u32) {
  amount = Credits.units(units)
  expect Credits.read(credit_count(amount).replace(",", "")) == amount
}

test "two dates say once what they share" {
  (to, words) = each(
    (Date { year: 2027, month: 2, day: 1 }, "1 February 2027"),
    (Date { year: 2027, month: 2, day: 17 }, "1 to 17 February 2027"),
    (Date { year: 2027, month: 4, day: 1 }, "1 February to 1 April 2027"),
    (Date { year: 2028, month: 2, day: 1 }, "1 February 2027 to 1 February 2028"),
  )
  expect dates(Date { year: 2027, month: 2, day: 1 }, to) == words
}
