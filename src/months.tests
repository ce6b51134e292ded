fn at(text: Str) -> Moment { time.parse(text) else panic("that's a timestamp") }

test "a month ends at midnight in UTC" {
  expect Month.containing(at("2026-03-31T23:59:59.999999Z")).text() == "2026-03"
  expect Month.containing(at("2026-03-31T23:00:00-01:00")).text() == "2026-04"
}

test "it agrees with the calendar at both ends of a month" (month: time.YearMonth) {
  for moment in [month.first_day().start_of_day(), month.last_day().start_of_day() + 24h - 1us] {
    expect Month.containing(moment).text() == month.text()
  }
}

test "times that no timestamp can say have months of their own" {
  expect Month.containing(at("9999-12-31T23:59:59Z") + 1s) == Month { year: 10_000, number: 1 }
  expect Month.containing(at("0000-01-01T00:00:00Z") - 1us) == Month { year: -1, number: 12 }
}
