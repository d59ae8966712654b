fn main
  a = draw 1
  emit a
