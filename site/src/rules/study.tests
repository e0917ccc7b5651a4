import ./example

test "a study reads back, unless it has a requirement twice" {
  var study = example.nap_study()
  expect Study.read(json.encode(study)) == study
  study.requirements.push(study.requirements[0])
  expect Study.read(json.encode(study)) is none
}
