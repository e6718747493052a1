import ./helpers { line }

test "a plan reads back as it was saved" {
  plan = Plan { title: "Jochpass", layout: Layout { fences: [line(1, 1, 4, 5)] }, lift_rate: 1800 }
  expect json.try_decode<Plan>(json.encode(plan)) == plan
}

test "a saved plan with a fence off the site can't be read" {
  saved = json.encode(Plan { layout: Layout { fences: [line(1, 1, 4, 5)] } })
  expect json.try_decode<Plan>(saved.replace("400", "9000000000000000000")) is none
}
