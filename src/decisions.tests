const offered = `{"donor":"Meadow Dairy","food":"Yogurt","area":"Cooler","pallets":10,"cases_per_pallet":80,"arrives":"2027-01-12","use_by":"2027-01-19"}`

test "each answer is read and written under the name that it has always been saved with" {
  (day, use_by) = (Date.from_day_number(20_831), Date.from_day_number(20_836))
  (saved, answer) = each(
    (`{"promised":2}`, Answer.promised(2)),
    (`{"received":2}`, Answer.received_undated(2)),
    (`{"referred":"County"}`, Answer.referred("County")),
    (
      `{"came":[2,{"day":"2027-01-13","cases":130,"use_by":"2027-01-18"}]}`,
      Answer.received_dated(2, Receipt { day, cases: 130, use_by }),
    ),
  )
  file = `{"decisions":[{"offer":` + offered + `,"answer":` + saved + `}]}`
  made = from_json(file)
  expect made.map(decision => decision.answer) == [answer]
  expect to_json(made) == json.pretty(file) + "\n"
}
