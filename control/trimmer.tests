expect Trimmer {}.has_room()
expect not Trimmer { engage_at: 58 }.has_room()
expect not Trimmer { release_at: 195 }.has_room()
expect not Trimmer { release_at: 70 }.has_room()
expect not Trimmer { release_at: 75 }.has_room()
expect Trimmer { release_at: 76 }.has_room()
