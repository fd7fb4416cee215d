import ./body { Body, Shove }
import ./styles { uncombed }
import ./vector { Vector }

test "the percentages cover only the samples that are still kept" {
  var tortoise = Tortoise(Body(Vector {}, 0.0), uncombed()), footfalls = Footfalls {}
  expect footfalls.percents() == [0, 0, 0]
  tortoise.step(0.0, Shove {})
  for _ in 0..500 { footfalls.record(tortoise) }
  tortoise.flip()
  for _ in 0..20 { footfalls.record(tortoise) }
  expect footfalls.percents() == [83, 0, 17]
}

fn tape_with(gripping: Size, slipping: Size, lifted: Size) -> Footfalls {
  marks = List.filled(gripping, Contact.gripping)
    + List.filled(slipping, Contact.slipping)
    + List.filled(lifted, Contact.lifted)

  Footfalls { samples: marks.chunks(tuft_count).map(sample => sample.list()) }
}

test "shares of 40.625, 43.75 and 15.625 are shown as 100 in all" {
  expect tape_with(585, 630, 225).percents() is [41, 44, 15] | [40, 44, 16] | [41, 43, 16]
}

test "a contact that's nowhere on the tape gets none of what's left over" {
  expect tape_with(711, 729, 0).percents() is [49, 51, 0] | [50, 50, 0]
  expect tape_with(180, 1260, 0).percents() is [12, 88, 0] | [13, 87, 0]
}
