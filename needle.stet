// Needle control for an industrial sewing machine.

pub module

import ./control/units

pub type Angle = units.Angle
pub type Speed = units.Speed
