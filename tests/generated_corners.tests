// Generated seams with corners, on generated machines. Each millisecond is judged from the
// simulator's cloth, shaft and foot.
import ../needle { Needle, Outputs, Seam, Settings, Side, Sides, Speed }
import ../simulator { Machine, cloth_degrees, floored, heeled, released }
import ./helpers/models { Grade, Model }
import ./helpers/rig { only_record, pattern, rests_near, trimmed_safely, worst_reversal }

type Lock = Int where 0 <= it <= 2
data Edge { extra: Grade, speed_limit: Speed? }
type Edges = List<Edge> where 2 <= it.size <= 4

// A generated seam with sides. Each edge becomes a side, with room for the locks.
data Outline {
  edges: Edges,
  is_free: Bool,
  start_lock: Lock,
  end_lock: Lock,
  needle: Needle,
  trim: Bool,
  lift_foot: Bool,
}

fn Outline.counts(self) -> List<Int> {
  var counts = @edges.map(edge => @end_lock + edge.extra * edge.extra)
  counts[0] += 2 * @start_lock
  counts[counts.size - 1] += 2 * @end_lock
  counts.map(count => max(count, 1))
}

fn Outline.corners(self) -> List<Int> {
  List.filled_by(@edges.size - 1, at => @counts()[..at + 1].sum())
}

fn Outline.seam(self) -> Seam {
  var sides = List<Side>()
  for at, stitches in @counts() {
    sides.push(Side { stitches, speed_limit: @edges[at].speed_limit })
  }

  if @is_free { sides[sides.size - 1].stitches = none }
  Seam {
    sides: Sides(sides),
    start_lock: @start_lock,
    end_lock: @end_lock,
    needle: @needle,
    trim: @trim,
    lift_foot: @lift_foot,
  }
}

// A machine, and what its operator can tell of the seam so far.
type Station {
  outline: Outline,
  corners: List<Int>,
  settings: Settings,
  machine: Machine,

  // The corners that the seam has gone on from.
  turned: Int = 0,
  released_ms: Int = 0,
  heeled_ms: Int = 0,
  may_go_on: Bool = false,
  is_heeled: Bool = false,

  // Whether a heel has found the seam at a corner.
  is_heeled_at_corner: Bool = false,
}

fn Station.new(model: Model, outline: Outline) -> Station {
  var station = Station {
    outline,
    corners: outline.corners(),
    settings: model.settings(),
    machine: model.ready(outline.seam()),
  }

  station.hold(floored, 6)
  station
}

fn Station.is_over(self) -> Bool { not @machine.records.is_empty() }

fn Station.hold(edit self, pedal: u16, ms: Int) {
  for _ in 0..ms {
    if not @is_over() { @tick(pedal) }
  }
}

// As the rig's helper of this name does, but with each millisecond judged.
fn Station.come_to_rest(edit self, limit: Speed? = none) {
  while @machine.driver.status() == :sewing {
    @tick(released)
    if limit is some(speed) { expect @machine.driver.outputs().motor <= speed }
  }
}

fn Station.tick(edit self, pedal: u16) {
  (before, was_lifted) = (@machine.driver.status(), @machine.driver.outputs().foot)
  @machine.hold(pedal, 1ms)
  (status, outputs) = (@machine.driver.status(), @machine.driver.outputs())

  @released_ms = if pedal == released { @released_ms + 1 } else { 0 }
  @heeled_ms = if pedal == heeled { @heeled_ms + 1 } else { 0 }
  if @heeled_ms == 5 { @is_heeled = true }
  if before == :corner and @is_heeled { @is_heeled_at_corner = true }
  if before == :corner and status != :corner and not @is_heeled {
    expect @may_go_on and pedal == floored
    @turned += 1
  }

  @may_go_on = status == :corner and (@may_go_on or @released_ms >= 50)

  has_arrived = before == :sewing and status == :corner
  if has_arrived {
    expect (@machine.angle() - @settings.needle_down).abs() <= @settings.stop_tolerance
  }

  expect (outputs.foot and not was_lifted)
    == (has_arrived and @outline.lift_foot and not @is_heeled)
  if @outline.edges[@turned].speed_limit is some(limit) {
    expect outputs.motor <= max(limit, @settings.creep_speed)
  }

  @expect_right_display()
}

fn Station.expect_right_display(self) {
  progress = @machine.driver.progress() else return
  (status, stitches) = (@machine.driver.status(), @machine.stitches)
  expect progress.side == @turned + 1
  expect status == :sewing or status == if @corners.has(stitches) { :corner } else { :paused }
  if @corners.get(@turned) is some(corner) and not @is_heeled {
    expect progress.stitches_left == corner - stitches
  }
}

// Stops the seam and turns the wheel, unless that could be a fault.
fn Station.wheel(edit self, degrees: Int) {
  @come_to_rest()
  stays_inside =
    @machine.stitches + 3 < @outline.counts().sum() and @machine.degrees_back() - degrees < 90
  if @is_over() or not stays_inside { return }

  @machine.turn_handwheel(degrees)
  @turned = max(@turned, @corners.count(corner => corner < @machine.stitches))
  @hold(released, 250)
}

// Stops the seam and heels, but takes the wheel before that can start the motor.
fn Station.call_off_heel(edit self, ms: Int) {
  @come_to_rest()
  if @is_over() or @machine.degrees_back() > 80 { return }

  for _ in 0..ms {
    var ahead = copy @machine.driver
    _ = ahead.on_tick(heeled)
    is_waiting = ahead.status() != :sewing or ahead.outputs() == Outputs { reverse: true }
    if is_waiting { @tick(heeled) }
  }

  @machine.turn_handwheel(-6, per_degree: 0ms)
  @is_heeled = false
  @is_heeled_at_corner = false

  before = @machine.motor_on_ms
  @hold(released, 500)
  expect @machine.motor_on_ms == before
}

// Stops the seam and pushes the button, which sews one stitch unless it's at a corner.
fn Station.push(edit self) {
  @come_to_rest()
  @hold(released, @settings.foot_fall_ms)

  before = @machine.stitches
  is_taken = @machine.driver.status() == :paused and not @machine.driver.outputs().foot
  expect @machine.driver.on_button() == is_taken
  @come_to_rest(limit: @settings.creep_speed)
  expect @machine.stitches == before + if is_taken { 1 } else { 0 }
}

fn Station.finish(edit self) {
  for _ in 0..100 {
    is_open = @outline.is_free and @turned == @corners.size
    @hold(released, 50)
    @hold(if is_open { heeled } else { floored }, 1000)
  }

  @machine.hold(released, 100ms)
  (record, seam) = (only_record(@machine), @outline.seam())
  is_whole = @turned == @corners.size and (@outline.is_free or record.sides() == @outline.counts())
  expect record.outcome == if is_whole { :finished } else { :abandoned }
  expect is_whole or @is_heeled
  @expect_right_sides(record.sides())

  expect @machine.cloth == pattern(seam, record.stitches)
    and worst_reversal(@machine) < cloth_degrees
  expect record.is_trimmed == seam.trim and trimmed_safely(@machine, @settings.trimmer)
  expect @machine.unheld_ms == 0 and not @machine.foot.is_on

  end_angle = @settings.stop_angle(if seam.trim { :up } else { seam.needle })
  expect rests_near(@machine, end_angle, @settings.stop_tolerance)
}

fn Station.expect_right_sides(self, sides: [Int]) {
  expect sides.size == @outline.edges.size and sides[..@turned + 1].sum() == @machine.stitches
  expect sides[..@turned] == @outline.counts()[..@turned] and sides[@turned + 1..].all(n => n == 0)

  // The end lock stayed between the side's corners.
  forward = sides[@turned] - 2 * @outline.end_lock
  expect forward >= max(@outline.end_lock, 1)
  if @turned < @corners.size {
    expect forward <= @outline.counts()[@turned] + if @is_heeled_at_corner { 1 } else { 0 }
  }
}

type Ms = Int where 1 <= it <= 300
type Maneuver = press(Ms) | release(Ms) | go_on(Ms) | forward(Ms) | back | called_off(Ms) | push
type Maneuvers = List<Maneuver> where it.size <= 10

fn Station.act(edit self, maneuvers: Maneuvers) {
  for maneuver in maneuvers {
    match maneuver {
      :press(ms) => @hold(floored, ms)
      :release(ms) => @hold(released, ms)
      :go_on(ms) => {
        @come_to_rest()
        @hold(released, 50)
        @hold(floored, 3 * ms)
      }
      :forward(far) => @wheel(5 + 2 * far)
      :back => @wheel(-40)
      :called_off(ms) => @call_off_heel(ms)
      :push => @push()
    }
  }
}

test "a sound machine sews each side as asked, whatever the pedal, wheel and button do" (
  model: Model,
  outline: Outline,
  maneuvers: Maneuvers,
) {
  var station = Station(model, outline)
  station.act(maneuvers)
  station.finish()
}

test "a heel at any moment on the way to a corner, or at it, ends the seam on its side" (
  model: Model,
  outline: Outline,
  maneuvers: Maneuvers,
) {
  set_time_limit(120s)
  var sewing = Station(model, outline)
  sewing.act(maneuvers)
  for _ in 0..15 {
    var station = copy sewing
    station.hold(heeled, 5)
    station.hold(released, 20_000)
    expect station.is_over()
    station.finish()
    sewing.hold(floored, 17)
  }
}
