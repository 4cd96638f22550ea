expect Settings {}.problem() is none
expect Settings {}.coast() == 5 and Settings {}.approach() == 35
expect Settings { top_speed: 150 }.problem() == :speeds_out_of_order
expect Settings { needle_down: 7 }.problem() == :stops_out_of_order
expect Settings { needle_up: 352 }.problem() == :stops_out_of_order
expect Settings { needle_up: 20 }.problem() == :stops_out_of_order
expect Settings { creep_speed: 300 }.problem() == :creep_too_fast
expect Settings { braking: 10_000 }.problem() == :creep_too_fast
expect Settings { lock_speed: 150 }.problem() == :speeds_out_of_order
expect Settings { reverse_delay_us: 22_000 }.problem() is none
expect Settings { reverse_delay_us: 25_000 }.problem() == :reverse_too_slow

test "a lock so fast that the solenoid would land with the needle out is refused" {
  slow = Settings {
    top_speed: 8833,
    acceleration: 16_000,
    braking: 16_000,
    reverse_delay_us: 29_342,
  }

  expect Settings { ..slow, lock_speed: 1800 }.problem() is none
  expect Settings { ..slow, lock_speed: 7454 }.problem() == :reverse_too_slow
}

test "a brake so hard that the reverse solenoid is fired far above the lock speed is refused" {
  hard = Settings { top_speed: 5987, creep_speed: 100, lock_speed: 100, braking: 192_584 }
  expect Settings { ..hard, reverse_delay_us: 9000 }.problem() is none
  expect Settings { ..hard, reverse_delay_us: 10_617 }.problem() == :reverse_too_slow
}

expect Settings { trimmer: Trimmer { safe_speed: 249 } }.problem() == :trimmer_too_slow
expect Settings { trimmer: Trimmer { delay_us: 20_000 } }.problem() == :no_room_to_trim
expect Settings { needle_down: 22 }.problem() == :no_room_to_trim
expect Settings { needle_up: 197 }.problem() == :no_room_to_trim
