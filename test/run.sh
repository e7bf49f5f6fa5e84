#!/bin/sh
# Lists and runs a script with the built program, $PROGRAM.
set -e

cat > script <<'END'
fn sum_to(n) {
  let sum = 0
  while n > 0 { sum, n = sum + n, n - 1 }
  return sum
}

fn depth(n) {
  if n == 0 { return 0 }
  return 1 + depth(n - 1)
}
END

"$PROGRAM" list script | grep -q 'jump \.while1'
test "$("$PROGRAM" run script sum_to 1000000 --reach 2)" = 500000500000
test "$("$PROGRAM" run script depth 99999)" = 99999

code=0
"$PROGRAM" run script depth 100000 2> error || code=$?
test "$code" = 3
grep -q 'nested more than 100000 deep' error
