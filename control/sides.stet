// The sides of a seam that has corners.
import ./units { Speed }

// Over four months of sewing at 5,000 stitches a minute.
pub const max_stitches = 1_000_000_000
pub type StitchCount = Int where 1 <= it <= max_stitches

pub const max_sides = 16
pub type SideNumber = Int where 1 <= it <= max_sides

pub data Side {
  // The count includes any lock. With no count, the side goes on until the pedal is heeled.
  stitches: StitchCount? = none,

  // The motor is never asked for more on this side, unless this is under the creep speed.
  speed_limit: Speed? = none,
}

pub table BadSides  | reason: Str {
  wrong_number      | "a seam has 1 to 16 sides"
  free_too_soon     | "only the last side may be free"
  too_many_stitches | "a seam has at most a billion stitches"
}

BadSides is Shown {
  fn text(self) -> Text { @reason }
}

// They're in an array, since the interrupts copy a seam and can't use the heap.
pub type Sides { pub readonly size: SideNumber, pub readonly items: [Side; max_sides] }
  claim every at in 0..@size - 1 { @items[at].stitches is not none }
  claim stitches_in(@items, @size) <= max_stitches

// With these, callers can compare and print a seam or a record.
Sides is Equal

Sides is Shown {
  fn text(self) -> Text { "{@all()}" }
}

pub fn Sides.new(sides: [Side]) -> Sides fails BadSides {
  claim if succeeds { result.all() == sides }

  size = SideNumber.of(sides.size) else fail :wrong_number

  var items = [Side {}; max_sides], total = 0
  for at, side in sides { items[at] = side }
  for at in 0..size {
    match items[at].stitches {
      some(count) => total += count
      none => if at < size - 1 { fail :free_too_soon }
    }

    if total > max_stitches { fail :too_many_stitches }
  }

  Sides { size, items }
}

pub fn Sides.all(self) -> [Side] { @items[..@size] }

// The sum of the counts of the first `number` sides.
pub spec fn stitches_in(sides: [Side; max_sides], number: Int) -> Int {
  claim result >= 0

  if not (1 <= number <= max_sides) { return 0 }
  stitches_in(sides, number - 1) + (sides[number - 1].stitches else 0)
}
