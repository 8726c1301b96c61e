test "wood is found in a narrow window of a corner's bank, between places that one edge cuts" {
  tip = Point(1000, 1000)
  bank = Bank.round(
    Segment { from: Point(1000, 996), to: tip },
    Segment { from: tip, to: Point(999, 996) },
    300,
  )
  behind = Segment { from: Point(1300, 693), to: Point(693, 1300) }
  ahead = Segment { from: Point(1300, 707), to: Point(707, 1300) }
  expect bank.has_wood([behind]) and not bank.has_wood([behind, ahead])
}
