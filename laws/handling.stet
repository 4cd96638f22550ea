// The motor, and a hand on the wheel.
part of proved

// What an onlooker can tell from the calls, and from the driver's angle, status and motor.
pub data Onlooker {
  // Where the shaft last rested, unless the motor has been on since.
  rest: Angle?,
  has_hand: Bool = false,

  // From when a hand comes, until it's gone and the last 50 ticks have read the pedal as released.
  is_pedal_void: Bool = false,

  // Whether a pedal that wasn't void has been pressed, or heeled in this seam, since the last hand.
  was_pressed: Bool = false,
  was_heeled: Bool = false,

  // Whether the button has been pushed in a pause since then, and not while the pedal was void.
  was_pushed: Bool = false,
  unmoved_ms: Size = 0,
  released_ms: Size = 0,

  // The sensor's last three readings, oldest first, without any repeats.
  readings: (Angle, Angle, Angle),
}

// Each new reading is a turn of the wheel, unless the last four only swap two neighbouring degrees.
fn Onlooker.see_reading(edit self, reading: Angle) {
  (first, second, third) = @readings
  if reading == third { return }

  @readings = (second, third, reading)
  are_neighbours = (reading - third).abs() is 1 | 359
  if not (are_neighbours and first == third and second == reading) { @unmoved_ms = 0 }
}

fn Onlooker.see_movement(edit self, angle: Angle) {
  @unmoved_ms = 0
  if @rest is some(rest) and 4 < (angle - rest).abs() < 356 {
    @has_hand = true
    @is_pedal_void = true
    @was_pressed = false
    @was_heeled = false
    @was_pushed = false
  }
}

fn Onlooker.see_tick(edit self, pedal: u16, angle: Angle, status: Status) {
  @unmoved_ms = min(@unmoved_ms + 1, 250)
  if @has_hand and @unmoved_ms == 250 {
    @has_hand = false
    @rest = angle
  }

  @released_ms = if 200 <= pedal <= 319 { min(@released_ms + 1, 50) } else { 0 }
  if not @has_hand and @released_ms == 50 { @is_pedal_void = false }
  if @is_pedal_void { return }

  if 320 <= pedal <= 991 { @was_pressed = true }
  if 32 <= pedal <= 199 and status is :sewing | :paused | :corner { @was_heeled = true }
}

// The driver knows what the onlooker does, and has no wish that the operator hasn't given it.
spec fn Onlooker.agrees_with(self, driver: Driver) -> Bool {
  is_same_wheel = match driver.wheel.state {
    :driven => not @has_hand and @rest is none
    :resting(angle) => not @has_hand and @rest == angle
    :in_hand(ms) => @has_hand and @unmoved_ms == ms
  }

  is_same_wheel
    and @readings == driver.wheel.readings
    and @is_pedal_void == driver.wheel.bars_motor()
    and @released_ms == (if 200 <= driver.pedal.reading <= 319 { driver.pedal.held_ms } else { 0 })
    and is_asked_for(driver, @was_pressed, @was_heeled, @was_pushed)
}

spec fn is_asked_for(driver: Driver, by_press: Bool, by_heel: Bool, by_push: Bool) -> Bool {
  :running(run) = driver.mode else return true
  run.is_asked_for(by_press, by_heel, by_push)
}

// Only a press, a heel or a push that isn't void gives the driver a new wish to run the motor.
fn call_needing_operator(edit driver: Driver, call: Call) -> StitchRecord? {
  spec status = (old driver).status()
  claim every press: Bool, heel: Bool, push: Bool {
    counts = not driver.wheel.bars_motor()
    if is_asked_for(old driver, press, heel, push) {
      is_asked_for(
        driver,
        press or (counts and call is :tick(320..=991)),
        heel or (counts and call is :tick(32..=199) and status is :sewing | :paused | :corner),
        push or (counts and call is :button and status == :paused),
      )
    }
  }

  make_call(edit driver, call)
}

fn Onlooker.watch(edit self, edit driver: Driver, call: Call) {
  claim if (old self).agrees_with(old driver) { @agrees_with(driver) }

  (angle, status) = (driver.angle(), driver.status())
  has_ended = call_needing_operator(edit driver, call) is not none
  has_paused = driver.status() is :paused | :corner and status == :sewing and call is :tick(_)

  if call is :shaft(reading, _) and reading < 360 { @see_reading(reading) }
  if driver.angle() != angle { @see_movement(driver.angle()) }
  if call is :tick(pedal) { @see_tick(pedal, angle, status) }
  if call is :button and status == :paused and not @is_pedal_void { @was_pushed = true }
  if driver.outputs().motor > 0 { @rest = none }
  if has_ended or has_paused { @rest = driver.angle() }
  if has_ended { @was_heeled = false }

  spec agreed = (old self).agrees_with(old driver)
  prove if agreed { @readings == driver.wheel.readings }
  prove if agreed { @is_pedal_void == driver.wheel.bars_motor() }
  prove if agreed and driver.wheel.state is :in_hand(ms) { @has_hand and @unmoved_ms == ms }
  prove if agreed and driver.wheel.state is :driven { not @has_hand and @rest is none }
  prove if agreed and driver.wheel.state is :resting(at) { not @has_hand and @rest == at }
  prove if agreed { is_asked_for(driver, @was_pressed, @was_heeled, @was_pushed) } by {
    cases @is_pedal_void
  }
}

// Returns what the onlooker has seen, and the motor's speed. The calls may end anywhere.
pub fn look_on(settings: Settings, seam: Seam, angle: Angle, calls: [Call]) -> (Onlooker, Speed) {
  // The motor is off while a hand is on the wheel, and after it until the pedal has been released.
  claim if succeeds and (result.0.has_hand or result.0.is_pedal_void) { result.1 == 0 }

  // Nor does it start later from a press, a heel or a push that was made then or before.
  claim if succeeds and result.1 > 0 {
    result.0.was_pressed or result.0.was_heeled or result.0.was_pushed
  }

  var driver = Driver(settings, seam, angle)
  var onlooker = Onlooker { rest: angle, readings: (angle, angle, angle) }
  for call in calls {
    invariant onlooker.agrees_with(driver)

    onlooker.watch(edit driver, call)
  }

  (onlooker, driver.outputs().motor)
}
