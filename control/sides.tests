const short = Side { stitches: 1 }

test "a seam has 1 to 16 sides" {
  sides = List.filled_by(each(1, 16), at => Side { stitches: at + 1 })
  expect Sides(sides).all() == sides
  expect Sides(List.filled(each(0, 17), short)) fails :wrong_number
}

expect Sides([short, Side {}]).size == 2
expect Sides([Side {}, short]) fails :free_too_soon
expect Sides([short, Side { stitches: 999_999_999 }]).size == 2
expect Sides([short, Side { stitches: 1_000_000_000 }]) fails :too_many_stitches
