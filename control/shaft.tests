// A shaft that has just passed `angle`, at `now_us`.
fn moving(angle: Angle, now_us: u32) -> Shaft {
  var shaft = Shaft.new((angle + 359) % 360)
  _ = shaft.read(angle, now_us)
  shaft
}

test "the speed comes from the time between steps" {
  var shaft = moving(359, 5000)
  expect shaft.speed == 0 and not shaft.is_still()
  expect shaft.read(0, 5834) == 1 and shaft.speed == 200
  expect shaft.read(3, 5934) == 3 and shaft.speed == 5001
}

test "the timer may wrap between two readings" {
  var shaft = moving(10, 0xffff_ff00)
  expect shaft.read(11, 578) == 1 and shaft.speed == 200
}

test "two steps at one instant read as the highest speed" {
  var shaft = moving(10, 700)
  expect shaft.read(11, 700) == 1 and shaft.speed == speed_limit
}

test "chatter on one line is neither movement nor speed" {
  var shaft = moving(0, 0)
  _ = shaft.read(1, 834)
  expect shaft.read(0, 836) == 0 and shaft.read(1, 838) == 0
  expect shaft.read(2, 1668) == 1 and shaft.speed == 200
}

test "a shaft that rested a degree behind has a speed at its second reading, as any other does" {
  (wait_ms, speed) = each((9, 18), (10, 0))
  var shaft = Shaft.new(73)
  expect shaft.read(72, 0) == 0 and shaft.read(73, 50_000) == 0 and shaft.is_still()
  for _ in 0..wait_ms { shaft.tick() }
  expect shaft.read(74, 59_260) == 1 and shaft.speed == speed
}

test "turning backward has no forward speed" {
  var shaft = moving(1, 0)
  expect shaft.read(0, 800) == 0 and shaft.read(359, 1600) == -2
  expect shaft.angle == 359 and shaft.speed == 0
}

test "a quiet shaft is still, and its old timestamp isn't trusted" {
  var shaft = moving(10, 0)
  _ = shaft.read(11, 834)
  for _ in 0..9 { shaft.tick() }
  expect shaft.speed == 200 and not shaft.is_still()
  shaft.tick()
  expect shaft.speed == 0 and shaft.is_still()

  // The timer has gone all the way round, and a little more.
  expect shaft.read(12, 840) == 1 and shaft.speed == 0
}

test "a step that's timed before the last one reads as the highest speed, and not the lowest" {
  var shaft = moving(10, 700)
  expect shaft.read(11, 697) == 1 and shaft.speed == speed_limit
}

test "the mean speed is taken over 250 microseconds, so one late time moves it less" {
  var shaft = moving(0, 0)
  for degree in 1..=4 { _ = shaft.read(degree, u32(degree * 50)) }
  expect shaft.speed == 3334 and shaft.mean_speed == 0
  _ = shaft.read(5, 260)
  expect shaft.speed == 2778 and shaft.mean_speed == 3206
  _ = shaft.read(6, 300)
  expect shaft.speed == 4167 and shaft.mean_speed == 3206
}

test "a timer that has stopped gives the highest mean speed within 18 degrees" {
  var shaft = moving(0, 700)
  for degree in 1..=18 { _ = shaft.read(degree, 700) }
  expect shaft.mean_speed == speed_limit
}

test "the mean speed starts again after a standstill" {
  var shaft = moving(10, 0)
  _ = shaft.read(11, 834)
  for _ in 0..10 { shaft.tick() }
  expect shaft.mean_speed == 0
  _ = shaft.read(12, 50_000)
  _ = shaft.read(13, 50_834)
  expect shaft.mean_speed == 200
}

test "just short of a stitch, the shaft has to be quiet for longer" {
  (angle, ms) = each((0, 10), (347, 10), (348, 100), (359, 100))
  var shaft = moving(angle, 0)
  for _ in 1..ms { shaft.tick() }
  expect not shaft.has_stopped_sewing()
  shaft.tick()
  expect shaft.has_stopped_sewing()
}
