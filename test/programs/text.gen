show text
fn main
  emit 'h'
  emit 'i'
  c = draw 300
  emit c
