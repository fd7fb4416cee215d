import ./game { Game }

test "a trail ends at its tortoise's tail, and doesn't grow without end" {
  var game = Game(:playpen)
  game.buzzer.press(:frantic)
  for _ in 0..600 { game.advance(0.1) }
  for i, look in game.looks {
    end = look.trail[look.trail.size - 1]
    expect (end - game.top.tortoises[i].body.to_table(tail)).length() < trail_spacing
  }

  expect game.looks.map(look => look.trail.size).max() == longest_trail
}
