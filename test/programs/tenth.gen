fn main
  a = draw 1000
  a = a / 100
  emit a
