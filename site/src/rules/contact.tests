fn load_of(down: F64, along: F64, across: F64 = 0.0) -> Load {
  Load { down, sideways: Vector { x: along, y: across } }
}

test "a tuft with nothing pressing it down is lifted, and bears nothing" {
  load = load_of(each(0.0, -1.0), 3.0)
  expect contact_for(load, 30) == :lifted
  expect borne(load, 30) == Vector {}
}

test "an upright tuft holds six tenths of its load, whichever way it's pulled" {
  way = each(1.0, -1.0)
  expect contact_for(load_of(10.0, 5.9 * way), 0) == :gripping
  expect contact_for(load_of(10.0, 6.1 * way), 0) == :slipping
  expect contact_for(load_of(10.0, 0.0, across: 5.9 * way), 0) == :gripping
  expect contact_for(load_of(10.0, 0.0, across: 6.1 * way), 0) == :slipping
}

test "a slanted tuft digs in point first, and slides easily the other way" {
  expect contact_for(load_of(10.0, 7.9), 40) == :gripping
  expect contact_for(load_of(10.0, 8.1), 40) == :slipping
  expect contact_for(load_of(10.0, -3.9), 40) == :gripping
  expect contact_for(load_of(10.0, -4.1), 40) == :slipping
}

test "a slipping tuft bears just what it could have held" {
  expect borne(load_of(10.0, 50.0), 40).x.is_near(8.0, 1e-9)
  expect borne(load_of(10.0, -50.0), 40).x.is_near(-4.0, 1e-9)
}

test "the table never bears more than a tuft asks of it" (
  down: u8,
  along: i8,
  across: i8,
  slant: Slant,
) {
  load = load_of(F64(down), F64(along), across: F64(across))
  expect borne(load, slant).length() <= load.sideways.length() + 1e-9
}

test "at every slant, a slipping tuft resists its pull with just the friction of that slant" {
  slant: Slant = each(0..=steepest_slant)
  expect borne(load_of(10.0, 50.0), slant).x.is_near(6.0 + F64(slant) / 20.0, 1e-9)
  expect borne(load_of(10.0, -50.0), slant).x.is_near(-6.0 + F64(slant) / 20.0, 1e-9)
  expect borne(load_of(10.0, F64(slant) / 20.0, across: 50.0), slant).y.is_near(6.0, 1e-9)
}
