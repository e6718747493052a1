import ./helpers { line }

test "a plan reads back as it was saved" {
  plan = Plan(Layout { fences: [line(1, 1, 4, 5)] }, title: "Jochpass", lift_rate: 1800)
  expect json.try_decode<Plan>(json.encode(plan)) == plan
}

test "a saved plan with a fence off the site can't be read" {
  saved = json.encode(Plan(Layout { fences: [line(1, 1, 4, 5)] }))
  expect json.try_decode<Plan>(saved.replace("400", "9000000000000000000")) is none
}

test "an old plan's text is read with its gates joined, and written in the same form" {
  start = `{"title":"Monday","layout":{"width":32,"depth":20,"fences":[],"gates":[`
  narrow = `{"from":{"x":1000,"y":0},"to":{"x":1150,"y":0}}`
  wide = `{"from":{"x":1000,"y":0},"to":{"x":1200,"y":0}}`
  end = `],"entrances":[]},"lift_rate":1800,"rush_minutes":20,"net_length":300}`
  plan = json.try_decode<Plan>("{start}{narrow},{wide}{end}") else panic("it can be read")
  expect json.encode(plan) == "{start}{wide}{end}"
}

test "a setting that isn't saved has its usual value" {
  expect json.try_decode<Plan>(`{"layout":{}}`) == Plan(Layout {})
}
