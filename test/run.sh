#!/bin/sh
# Runs the built program, $PROGRAM, on the samples.
set -eu
samples=$(dirname "$0")/../samples

"$PROGRAM" replay "$samples/counted.gen" "$samples/zigzag.check" 2,5,1,7,0 > out
grep -qxF 'example: [-5, 7]' out
