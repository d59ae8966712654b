# An arithmetic expression such as ((4+1)/7), nested at most six deep.
show text

fn main
  call expression 6

fn expression depth
  kind = draw 2
  if kind == 0 goto digit
  if depth == 0 goto digit
  depth = depth - 1
  emit '('
  call expression depth
  operator = '+'
  if kind == 1 goto join
  operator = '/'
join:
  emit operator
  call expression depth
  emit ')'
  return
digit:
  value = draw 9
  character = value + '0'
  emit character
