fn main
  assert 0 == 1
