fn main
  a = draw 1000
  emit a
  b = draw 1000
  emit b
