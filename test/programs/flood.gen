# This example is far more than a pipe holds.
fn main
again:
  emit 1000000
  i = i + 1
  if i < 300000 goto again
