test "a square remembers each object that it has been in" {
  square = Square(800).fitted(0, 2, 1994).worn_by(100).cut_out(1999).fitted(7, 0, 2001)
  expect square.lives() == [0, 7]
  expect square.history.map(step => step.year) == [1994, 1994, 1999, 2001]
  expect square.history.map(step => step.thickness) == [800, 800, 680, 680]
}

test "a square that flattening would wear through is waste" {
  expect Square(321).fitted(0, 0, 1994).cut_out(1995).place == :stock
  expect Square(320).fitted(0, 0, 1994).cut_out(1995).place == :waste
}

test "wear can't take more than there is" {
  expect Square(550).fitted(0, 0, 1994).worn_by(900).thickness == 0
}
