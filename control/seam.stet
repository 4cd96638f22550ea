// What the operator asks for, and the plan of stitches that it comes to.
import ./settings { Needle }

// Over four months of sewing at 5,000 stitches a minute.
pub const max_stitches = 1_000_000_000
pub type StitchCount = Int where 1 <= it <= max_stitches

pub data Seam {
  // With no count, the seam is free, and goes on until the pedal is heeled.
  stitches: StitchCount? = none,

  // Where the needle stops. Down holds the cloth in place while it's turned.
  needle: Needle = :down,
}

// Stitches are numbered from 1. A free seam is planned as the longest one, and then shortened.
pub type Plan { pub readonly seam: Seam, pub readonly last: StitchCount }

pub fn Plan.new(seam: Seam) -> Plan { Plan { seam, last: seam.stitches else max_stitches } }

// Ends the seam on the given stitch, unless it ends sooner already.
pub fn Plan.shorten(edit self, stitch: Int) { @last = min(@last, max(stitch, 1)) }

pub fn Plan.is_abandoned(self) -> Bool { @seam.stitches is some(count) and count != @last }
