// A finger is on Cancel, whose neighbor begins 15 pixels to its right.
const offer = Offer {
  press: Press { time: 1000.0, x: 100.0, y: 20.0, purpose: "Cancel" },
  reach: reach_of(false),
  nearby: [
    Control { purpose: "Start over", area: Area { x: 115.0, y: 0.0, width: 100.0, height: 40.0 } },
  ],
}

fn is_dropped(time: F64, x: F64, purpose: Text?) -> Bool {
  press = Press { time, x, y: 20.0, purpose }
  var history = History()
  history.begin(offer)
  history.begin(Offer { ..offer, press })
  history.judge(press)
}

test is_dropped {
  1150.0, 105.0, "Cancel"     => false
  1150.0, 105.0, "Undo"       => true
  1150.0, 105.0, none         => true
  1499.0, 100.0, "Undo"       => true
  1500.0, 100.0, "Undo"       => false
  1150.0, 60.0, "Undo"        => true
  1150.0, 59.0, "Undo"        => false
  1150.0, 120.0, "Start over" => false
  1150.0, 110.0, "Start over" => true
}

test "a press goes by when it began, even if a later one begins before it's judged" {
  on_undo = Press { ..offer.press, purpose: "Undo" }
  var history = History()
  history.begin(offer)
  for time in [1400.0, 2000.0] {
    history.begin(Offer { ..offer, press: Press { ..on_undo, time } })
  }

  expect history.judge(Press { ..on_undo, time: 1600.0 })
  expect not history.judge(Press { ..on_undo, time: 2050.0 })
}
