import ./verdict { Record }

const rex = Answer.found(Record { pet: "Rex" })

test "when a call and its backup both end, a match beats no record, which beats no answer" {
  expect combine(rex, Answer.no_record) == rex
  expect combine(:no_record, rex) == rex
  expect combine(:missing("down"), Answer.no_record) == :no_record
  expect combine(:missing("down"), none) == :missing("down")
}
