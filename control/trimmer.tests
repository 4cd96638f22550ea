fn next(cut: Cut, angle: Angle, speed: Speed) -> Cut {
  next_cut(Trimmer {}, cut, angle, speed, speed)
}

// The delay is 14 degrees at 200 stitches a minute, and 28 at 390. With jitter, a step that's
// measured as any faster could be at the safe speed.
test next {
  :waiting, 29, 900  => :waiting
  :waiting, 30, 900  => :waiting
  :waiting, 31, 900  => :missed
  :waiting, 55, 200  => :waiting
  :waiting, 56, 200  => :cutting
  :waiting, 41, 390  => :waiting
  :waiting, 42, 390  => :cutting
  :waiting, 42, 391  => :missed
  :waiting, 41, 399  => :missed
  :waiting, 41, 400  => :missed
  :waiting, 70, 0    => :waiting
  :waiting, 73, 0    => :waiting
  :waiting, 74, 0    => :missed
  :waiting, 74, 200  => :cutting
  :waiting, 75, 200  => :missed
  :waiting, 176, 200 => :missed
  :cutting, 175, 200 => :cutting
  :cutting, 176, 200 => :done
  :cutting, 100, 400 => :missed
  :cutting, 100, 0   => :missed
  :cutting, 29, 200  => :missed
  :cutting, 30, 200  => :missed
  :cutting, 31, 200  => :cutting
  :done, 100, 200    => :done
  :missed, 100, 200  => :missed
}

expect Trimmer {}.has_room()
expect not Trimmer { engage_at: 58 }.has_room()
expect not Trimmer { release_at: 195 }.has_room()
expect not Trimmer { release_at: 70 }.has_room()
expect not Trimmer { release_at: 75 }.has_room()
expect Trimmer { release_at: 76 }.has_room()
