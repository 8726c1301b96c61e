import ./clashing { clashes_among, clashes_in, square }

test "where there's both too little wood and none, the place with none is reported" {
  expect clashes_in([square, "b 53.5,0 80,0 80,80 20,80 20,53 60,60"])
    == ["the cutter would leave no wood between square and b, along 50,50 to 0,50"]
  expect clashes_in(["a 0,0 90,0 90,40 60,3.5 45,40 30,3 0,40"])
    == ["the cutter would cut through a neck of a, at 30,3"]
}

test "a shape that fills a neck is reported in its place, but hides no other neck" {
  waists = "outline a 50,50 70,80 90,50 110,80 130,50 130,110 110,WAIST 90,110 70,82 50,110"
  plug = "piercing b 70,81 55,80 55,82"
  strip = "the cutter would leave no wood between a and b, along 50,50 to 70,80"
  expect clashes_among([waists.replace("WAIST", "90"), plug]) == [strip]
  expect clashes_among([waists.replace("WAIST", "82"), plug])
    == ["the cutter would cut through a neck of a, at 110,80", strip]
}
