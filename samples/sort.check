# Tests a sort that has a bug: it stops after three passes, which is enough for most short lists.
fn main
  count = size
  cells = alloc count
  i = 0
copy:
  if i == count goto copied
  number = item i
  cell = cells + i
  store cell number
  i = i + 1
  goto copy
copied:
  call bubble_pass cells count
  call bubble_pass cells count
  call bubble_pass cells count
  swaps = call bubble_pass cells count
  assert swaps == 0  # the list is sorted by now

# Swaps each pair of neighbors that's out of order, and returns how many it swapped.
fn bubble_pass cell count
  end = cell + count
again:
  next = cell + 1
  if next >= end goto done
  a = load cell
  b = load next
  if a <= b goto ordered
  store cell b
  store next a
  swaps = swaps + 1
ordered:
  cell = next
  goto again
done:
  return swaps
