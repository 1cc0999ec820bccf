fn date(text: Str) -> Date { Date.parse(text) else panic("it's a date") }

fn march() -> Period {
  Period { from: date("2099-03-01"), until: date("2099-03-03") }
}

test "a period is shown with the days that it was given" {
  expect "{march()}" == "from 2099-03-01 until 2099-03-03"
  expect "{Period { ..march(), from: none }}" == "until 2099-03-03"
  expect "{Period { ..march(), until: none }}" == "from 2099-03-01 for good"
  expect "{Period {}}" == "for good"
}

test "both of a period's ends are included" {
  days = ["2099-02-28", "2099-03-01", "2099-03-03", "2099-03-04"].map(day => date(day))
  expect days.map(day => march().includes(day)) == [false, true, true, false]
  expect days.map(day => march().has_ended(day)) == [false, false, false, true]
  expect Period {}.includes(date(each("0001-01-01", "9999-12-31")))
}

test "a period stops storing from the idle days before it begins, until it ends" {
  days = ["2099-02-14", "2099-02-15", "2099-03-03", "2099-03-04"].map(day => date(day))
  expect days.map(day => march().stops_storing(day, 14)) == [false, true, true, false]
  expect not march().stops_storing(date("2099-02-28"), 0)
  expect Period { from: date("9999-12-31") }.stops_storing(date("9999-01-01"), 36_500)
}
