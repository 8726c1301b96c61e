import ./clashing { clashes_among, clashes_in }

test "an outline may not cross, touch or retrace itself" {
  expect clashes_in(["bow 0,0 50,50 50,0 0,50"]) == ["bow touches itself, along 0,0 to 50,50"]
  drawn = each(
    "a 0,0 50,0 50,50 25,0 0,50",
    "a 0,0 80,0 50,0 50,50",
    "a 0,0 50,0 0,0 50,0",
    "a 0,0 50,0 0,50 0,0 50,0 0,50",
  )

  expect clashes_in([drawn]) is [message] and message.starts_with("a touches itself")
}

test "a sharp tip and a finely drawn corner are no clash" {
  expect clashes_in(["tip 0,0 90,2 0,4", "round 0,20 49,20 49.7,20.3 50,21 50,50"]).is_empty()
}

test "a piercing may not touch itself" {
  expect clashes_among(["piercing bow 0,0 50,50 50,0 0,50"])
    == ["bow touches itself, along 0,0 to 50,50"]
}
