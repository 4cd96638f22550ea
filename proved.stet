// Laws about a driver's whole life, whatever its sensors say and in whatever order. This module is
// only here for its proofs.
//
// The spec functions in laws/ say what a list of calls means. They share no code or constants with
// the driver, so that one slip can't change both.
import ./control/run { Run }
import ./control/seam { Switch }
import ./control/shaft { Shaft, is_surely_below }
import ./needle {
  Angle, Delay, Driver, Outputs, Seam, Settings, SideNumber, Speed, Status, StitchRecord, Trimmer,
}

part laws/starting, laws/handling, laws/counting, laws/trimming, laws/feeding, laws/reversing
part laws/cornering, laws/lifting, laws/pushing, laws/unplugging, laws/withdrawing

pub type Call = tick(u16) | shaft(u16, u32) | button | select(Seam) | clear_fault

fn make_call(edit driver: Driver, call: Call) -> StitchRecord? {
  match call {
    :tick(pedal) => return driver.on_tick(pedal)
    :shaft(reading, now_us) => driver.on_shaft(reading, now_us)
    :button => _ = driver.on_button()
    :select(next) => driver.select(next) catch _ {}
    :clear_fault => _ = driver.clear_fault()
  }

  none
}
