// A finger is on Cancel, whose neighbor begins 15 pixels to its right.
const offer = Offer {
  press: Press { time: 1000.0, x: 100.0, y: 20.0, job: "Cancel" },
  reach: reach_of(false),
  nearby: [("Start over", Rect { x: 115.0, y: 0.0, width: 100.0, height: 40.0 })],
}

fn is_dropped(time: F64, x: F64, job: Text?) -> Bool {
  offer.rules_out(Press { time, x, y: 20.0, job })
}

test is_dropped {
  1150.0, 105.0, "Cancel"     => false
  1150.0, 105.0, "Undo"       => true
  1150.0, 105.0, none         => true
  1499.0, 100.0, "Undo"       => true
  1500.0, 100.0, "Undo"       => false
  1150.0, 60.0, "Undo"        => true
  1150.0, 59.0, "Undo"        => false
  1150.0, 120.0, "Start over" => false
  1150.0, 110.0, "Start over" => true
}
