// What the operator asks for, and the plan of stitches that it comes to.
import ./settings { Needle }
import ./sides { Side, SideNumber, Sides, StitchCount, max_sides, max_stitches, stitches_in }

// The stitches in each direction of a lock. 0 is no lock.
pub type LockLength = Int where 0 <= it <= 99

pub data Seam {
  // The count includes the locks. With no count and no sides, the seam is free, and goes on until
  // the pedal is heeled.
  stitches: StitchCount? = none,

  // In place of a count. The machine stops at the corner between each side and the next.
  sides: Sides? = none,

  // The seam starts with this many stitches forward and as many back.
  start_lock: LockLength = 0,

  // The seam ends with this many stitches back and as many forward.
  end_lock: LockLength = 0,

  // Where the needle stops. Down holds the cloth in place while it's turned.
  needle: Needle = :down,

  // Whether the thread is cut at the end. If so, the seam ends with the needle up.
  trim: Bool = false,

  // Whether the presser foot lifts at each corner.
  lift_foot: Bool = false,
} where stitches is none or sides is none

// If the seam was given as sides, this is about the first that's too short.
pub data SeamTooShort { shortest: StitchCount, side: SideNumber? = none }

SeamTooShort is Shown {
  fn text(self) -> Text {
    side = @side else return "a seam with these locks needs at least {@shortest} stitches"
    "with these locks, side {side} needs at least {@shortest.with_noun("stitch", "stitches")}"
  }
}

// The end lock needs its own length of seam to sew back over.
pub fn Seam.shortest(self) -> StitchCount { max(1, 2 * @start_lock + 3 * @end_lock) }

// A seam that wasn't given as sides has just one.
pub fn Seam.last_side(self) -> SideNumber { @sides?.size else 1 }

pub fn Seam.is_free(self) -> Bool { @side(@last_side()).stitches is none }

pub fn Seam.side(self, number: SideNumber) -> Side {
  require number <= @last_side()

  if @sides is some(given) { given.items[number - 1] } else { Side { stitches: @stitches } }
}

// The sum of the counts of the first `number` sides.
pub spec fn Seam.stitches_in(self, number: Int) -> Int {
  if @sides is some(given) { return stitches_in(given.items, number) }
  if number == 1 { @stitches else 0 } else { 0 }
}

// The last stitch of a side that follows `start` others, unless it's the last side.
fn Seam.corner_after(self, number: SideNumber, start: Size) -> StitchCount? {
  proved require start == @stitches_in(number - 1)
  claim (result is none) == (number >= @last_side())
  claim if result is some(corner) {
    corner == @stitches_in(number) and start < corner <= @stitches_in(@last_side() - 1)
  }

  if number < @last_side() { start + (try @side(number).stitches) } else { none }
}

// A heel can put the end lock on any side.
fn Seam.shortest_side(self, number: SideNumber) -> StitchCount {
  for_start = if number == 1 { 2 * @start_lock } else { 0 }
  for_end = if number == @last_side() { 2 * @end_lock } else { 0 }
  max(1, for_start + @end_lock + for_end)
}

// Stitches are numbered from 1. A free seam is planned as the longest one, and then shortened.
pub type Plan {
  pub readonly seam: Seam,
  whole: StitchCount,
  pub readonly last: StitchCount,

  // The side that the seam is on, and the stitches of those before it.
  pub readonly side: SideNumber = 1,
  pub readonly side_start: Size = 0,

  // That side's last stitch, unless the seam ends on it.
  pub readonly corner: StitchCount?,
} where seam.shortest() <= last <= whole and side <= seam.last_side()
  claim @whole == if @seam.is_free() { max_stitches } else { @seam.stitches_in(@seam.last_side()) }
  claim @whole > @seam.stitches_in(@seam.last_side() - 1)
  claim @side_start == @seam.stitches_in(@side - 1)
  claim if @corner is some(corner) {
    @side < @seam.last_side()
      and corner == @seam.stitches_in(@side)
      and @side_start < corner < @last == @whole
  }

pub fn Plan.new(seam: Seam) -> Plan fails SeamTooShort {
  var last = 0
  for side in 1..seam.last_side() + 1 {
    invariant last
      == if side > seam.last_side() and seam.is_free() {
        max_stitches
      } else {
        seam.stitches_in(side - 1)
      }

    invariant side == 1 or last > seam.stitches_in(side - 2)

    count = seam.side(side).stitches else (max_stitches - last)
    shortest = seam.shortest_side(side)
    if count < shortest {
      fail SeamTooShort { shortest, side: seam.sides.map(_ => side) }
    }

    last += count
  }

  Plan { seam, whole: last, last, corner: seam.corner_after(1, 0) }
}

// Goes on to the next side, if there is one.
pub fn Plan.turn_corner(edit self) {
  side_start = @corner else return
  side = @side + 1
  self = Plan { ..self, side, side_start, corner: @seam.corner_after(side, side_start) }
}

// Shares out a seam's stitches so far. The side that it's on gets all since the last corner.
pub fn Plan.stitches_by_side(self, stitches: Size) -> [Int; max_sides] {
  claim every at in 0..@side - 1 { @seam.side(at + 1).stitches == result[at] }
  claim result[@side - 1] == stitches - @side_start
  claim result[..@seam.last_side()].sum() == stitches

  var counts = [0; max_sides]
  for side in 1..@side {
    invariant counts[..@seam.last_side()].sum() == @seam.stitches_in(side - 1)

    counts[side - 1] = @seam.side(side).stitches else panic("only the last side is free")
  }

  counts[@side - 1] = stitches - @side_start
  counts
}

// Ends the seam on the given stitch, or as soon after as its locks allow on this side, unless it
// ends sooner already.
pub fn Plan.shorten(edit self, stitch: Int) {
  earliest = max(@seam.shortest(), @side_start + max(1, 3 * @seam.end_lock))
  @last = min(@last, max(stitch, earliest))
  @corner = none
}

// Undoes `shorten`.
pub fn Plan.restore(edit self) {
  @last = @whole
  @corner = @seam.corner_after(@side, @side_start)
}

// The last stitch of the side that the seam is on, unless that's free and hasn't been shortened.
pub fn Plan.side_end(self) -> StitchCount? {
  is_open = @side == @seam.last_side() and @seam.is_free() and @last == @whole
  if is_open { none } else { @corner else @last }
}

pub fn Plan.is_abandoned(self) -> Bool {
  @side < @seam.last_side() or (@last != @whole and not @seam.is_free())
}

// The last stitch before the end lock.
pub fn Plan.turning_stitch(self) -> Int { @last - 2 * @seam.end_lock }

// Whether the cloth is fed backward on the way to this stitch.
pub fn Plan.is_reversed(self, stitch: Int) -> Bool {
  @seam.start_lock < stitch <= 2 * @seam.start_lock
    or @turning_stitch() < stitch <= @last - @seam.end_lock
}

// The reverse solenoid is switched on and off for each lock, and those are numbered in order.
pub type Switch = Int where 0 <= it < 4

// The switch that sets the feed for this stitch, unless that comes before them all.
pub fn Plan.switch_for(self, stitch: Int) -> Switch {
  if stitch <= 2 * @seam.start_lock { return 0 }
  if stitch <= @turning_stitch() { return 1 }
  if stitch <= @last - @seam.end_lock { 2 } else { 3 }
}

// How many of the first stitches are reversed.
pub spec fn Plan.reversed_in(self, stitches: Int) -> Int {
  min(max(stitches - @seam.start_lock, 0), @seam.start_lock)
    + min(max(stitches - @turning_stitch(), 0), @seam.end_lock)
}
