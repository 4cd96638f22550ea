// Laws about a driver's whole life, whatever its sensors say and in whatever order. This module is
// only here for its proofs.
//
// The spec functions in laws/ say what a list of calls means. They share no code or constants with
// the driver, so that one slip can't change both.
//
// Each law is a `pub fn` that makes the calls on a real driver. A function whose name begins with
// `call_` makes one of them, and its claims are the step that the law's proof repeats.
import ./control/run { Run }
import ./control/seam { Switch }
import ./control/shaft { Shaft, is_surely_below }
import ./needle {
  Angle, Delay, Driver, Outputs, Seam, Settings, SideNumber, Speed, Status, StitchRecord, Trimmer,
}

part laws/terms, laws/movement
part laws/starting, laws/unplugging, laws/handling, laws/pushing, laws/counting, laws/cornering
part laws/trimming, laws/cutting, laws/feeding, laws/reversing, laws/lifting
