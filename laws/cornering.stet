// How a seam gets from one side to the next. Driver's own claims keep the motor to its side.
part of proved

// What an onlooker has seen at one corner. Each of the first four can only follow the one before.
pub type Passage = approaching | stopped | released | pressed | wheeled_past

spec fn Passage.agrees_with(self, driver: Driver, side: SideNumber) -> Bool {
  :running(run) = driver.mode else return true
  match self {
    :approaching | :stopped =>
      run.plan.side < side or (run.plan.side == side and not run.may_leave_corner)
    :released => run.plan.side <= side
    :pressed | :wheeled_past => true
  }
}

fn Passage.after(self, edit driver: Driver, side: SideNumber, call: Call) -> Passage {
  require driver.mode is :running(_)
  claim if @agrees_with(old driver, side) { result.agrees_with(driver, side) }

  was_there = is_at_corner(driver, side)
  call_keeping_to_side(edit driver, call)
  is_there = is_at_corner(driver, side)

  match (self, call) {
    (:pressed | :wheeled_past, _) => self
    (:released, :tick(320..=991)) => :pressed
    (_, :shaft(_, _)) if was_there and driver.progress()?.side != side => :wheeled_past
    (_, :tick(_)) if is_there and driver.pedal.is_at_rest() => :released
    (:approaching, _) if is_there => :stopped
    else => self
  }
}

fn is_at_corner(driver: Driver, side: SideNumber) -> Bool {
  driver.status() == :corner and driver.progress()?.side == side
}

// A seam only goes on from a corner by the wheel, or by a press once the pedal has rested there.
fn call_keeping_to_side(edit driver: Driver, call: Call) {
  claim if old driver.mode is :running(before)
      and driver.mode is :running(after)
      and after.plan.side != before.plan.side {
    after.has_left_corner(before)
      and (call is :shaft(_, _) or (call is :tick(320..=991) and before.may_leave_corner))
  } by {
    cases call
  }

  claim if old driver.mode is :running(before)
      and driver.mode is :running(after)
      and after.may_leave_corner
      and not before.may_leave_corner {
    call is :tick(_) and after.is_at_corner() and driver.pedal.is_at_rest()
  }

  _ = make_call(edit driver, call)
}

// Takes any driver that's ready, and gives it a tick that starts a seam. Returns what was seen at
// the end of `side`, and the side that the seam is on after the calls, unless it's over by then.
pub fn pass_corner(
  ready: Driver,
  pedal: u16,
  side: SideNumber,
  calls: [Call],
) -> (Passage, SideNumber)? {
  require ready.status() == :ready

  // The next side takes a stop, a pedal at rest there and then a press, or else the handwheel.
  claim if result is some((passage, reached)) and reached > side {
    passage is :pressed | :wheeled_past
  }

  var driver = copy ready, passage = Passage.approaching
  _ = driver.on_tick(pedal)
  for call in calls {
    invariant passage.agrees_with(driver, side)

    if driver.mode is not :running(_) { return none }
    passage = passage.after(edit driver, side, call)
  }

  (passage, (try driver.progress()).side)
}
