# A command for --exec. It tests a function that sorts numbers, which it reads one to a line.

# The bug is the -u.
sort_numbers() { sort -n -u; }

numbers=$(cat)
set -- $numbers
given=$#
set -- $(echo "$numbers" | sort_numbers)
if [ $# != $given ]; then
  echo "numbers were lost: $given went in, and $# came out" >&2
  exit 1
fi
