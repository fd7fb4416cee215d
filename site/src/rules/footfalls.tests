import ./body { Body, Shove }
import ./styles { uncombed }
import ./vector { Vector }

test "the percentages cover only the samples that are still kept" {
  var tortoise = Tortoise(Body(Vector {}, 0.0), uncombed()), footfalls = Footfalls {}
  expect footfalls.percent(:gripping) == 0
  tortoise.step(0.0, Shove {})
  for _ in 0..500 { footfalls.record(tortoise) }
  tortoise.flip()
  for _ in 0..20 { footfalls.record(tortoise) }
  expect Contact.all.map(contact => footfalls.percent(contact)) == [83, 0, 17]
}
