// The shaft's angle and speed, in terms of the sensor's readings and their times. The trimmer's
// limits are stated in these.
part of proved

// A reading, and the number of ticks since.
spec data Reading { angle: Int, at_us: Int, age_ms: Int }

// The last two readings that showed movement. The same angle again, or one degree back, doesn't.
// But after a standstill, a step is timed from any recent reading of the same angle `again`.
spec data Movement { from: Reading, to: Reading, again: Reading }

spec fn last_movement(start: Int, calls: [Call]) -> Movement {
  // Nothing was timed at power-on, so that angle counts as too old to give a speed.
  at_power_on = Reading { angle: start, at_us: 0, age_ms: 10 }
  last = calls.last()
    else return Movement { from: at_power_on, to: at_power_on, again: at_power_on }
  last_movement(start, calls[..calls.size - 1]).after(last)
}

spec fn Movement.after(self, call: Call) -> Movement {
  match call {
    :tick(_) => Movement { from: @from.aged(), to: @to.aged(), again: @again.aged() }
    :shaft(angle, at_us) if angle == @to.angle => {
      Movement { ..self, again: Reading { angle, at_us, age_ms: 0 } }
    }
    :shaft(angle, at_us) if angle < 360 and degrees_to(@to.angle, angle) != -1 => {
      from = if @again.age_ms < 10 <= @to.age_ms { @again } else { @to }
      Movement { ..self, from, to: Reading { angle, at_us, age_ms: 0 } }
    }
    else => self
  }
}

spec fn Reading.aged(self) -> Reading { Reading { ..self, age_ms: @age_ms + 1 } }

spec fn Movement.degrees(self) -> Int { degrees_to(@from.angle, @to.angle) }

// The timer may have wrapped. This is negative if the times are out of order.
spec fn Movement.took_us(self) -> Int {
  (@to.at_us - @from.at_us + (1 << 31)).floor_mod(1 << 32) - (1 << 31)
}

spec fn Movement.is_recent(self) -> Bool { @to.age_ms < 10 and @from.age_ms - @to.age_ms < 10 }

spec fn Movement.is_turning(self) -> Bool { @is_recent() and @degrees() > 0 }

// Whether it was forward and below `limit`, even if 10 microseconds of its time were jitter. A
// stitch a minute is 360 degrees in 60 million microseconds.
spec fn Movement.is_below(self, limit: Int) -> Bool {
  @degrees() > 0 and @degrees() * 60_000_000 < limit * 360 * (@took_us() - 10)
}

spec fn last_angle(start: Int, calls: [Call]) -> Int {
  last = calls.last() else return start
  if last is :shaft(angle, _) and angle < 360 {
    angle
  } else {
    last_angle(start, calls[..calls.size - 1])
  }
}

// The driver measures the shaft's movement as the readings show it.
fn call_measuring_movement(edit driver: Driver, call: Call) {
  claim driver.tuning == old driver.tuning
  claim every movement: Movement {
    if has_measured(old driver.shaft, movement) { has_measured(driver.shaft, movement.after(call)) }
  }

  _ = make_call(edit driver, call)
}

// The shaft's state is that of this movement, and any speed that it has is no lower than the
// movement's.
spec fn has_measured(shaft: Shaft, movement: Movement) -> Bool {
  shaft.angle == movement.to.angle
    and shaft.moved_at_us == movement.to.at_us
    and min(shaft.quiet_ms, 10) == min(movement.to.age_ms, 10)
    and shaft.returned_at_us == movement.again.at_us
    and shaft.returned_ms == min(movement.again.age_ms, 10)
    and (movement.again.angle == movement.to.angle or movement.again.age_ms >= movement.to.age_ms)
    and (shaft.speed > 0) == movement.is_turning()
    and (shaft.speed == 0 or is_at_most(movement, shaft.speed))
}

spec fn is_at_most(movement: Movement, speed: Int) -> Bool {
  movement.degrees() > 0
    and (speed == 12_000 or speed * movement.took_us() >= movement.degrees() * 166_667)
}

proof fn below_despite_jitter(movement: Movement, speed: Speed, limit: Speed) {
  claim if speed > 0 and is_at_most(movement, speed) and is_surely_below(speed, limit) {
    movement.is_below(limit)
  }

  if speed > 0 and is_at_most(movement, speed) and is_surely_below(speed, limit) {
    (degrees, least_us) = (movement.degrees(), movement.took_us() - 10)
    room = 166_667 - 10 * speed

    // `limit * room` is over `speed * 166_667`, and then the speed cancels out.
    prove limit * speed * least_us >= limit * degrees * room
  }
}
