// Follows the trimmer's commands until their delay has passed, and the blade has obeyed them.
import ./timing { Now, Stamp }
import ./trimmer { Trimmer }

pub type Blade { pub readonly coming_out: Stamp? = none }

pub fn Blade.new() -> Blade { Blade {} }

pub fn Blade.is_coming_out(self) -> Bool { @coming_out is not none }

pub fn Blade.send_out(edit self, sent: Stamp) { @coming_out = sent }

// Forgets a command that's due.
pub fn Blade.catch_up(edit self, trimmer: Trimmer, now: Now) {
  if @coming_out is some(sent) and sent.is_due(now, trimmer.delay_us) { @coming_out = none }
}
