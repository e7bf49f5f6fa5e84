#!/bin/sh
# Runs scripts that are far larger than a terminal's, each in a different direction.
set -e

# Prints the text once for each number from 1 to the count, with that number in place of each @.
repeat() {
  awk -v count="$1" -v text="$2" 'BEGIN {
    for (n = 1; n <= count; n++) { line = text; gsub(/@/, n, line); print line }
  }'
}

# Reads a script, and checks that it can be listed and that its function f turns 1 into the result.
expect_result() {
  cat > script
  "$PROGRAM" list script > /dev/null
  result=$("$PROGRAM" run script f 1)
  [ "$result" = "$1" ] || { echo "expected $1, but got $result"; exit 1; }
}

{ echo 'fn f(a) { return a'; repeat 100000 '+ a'; echo '}'; } | expect_result 100001

{ echo 'fn f(a) {'; repeat 20000 'if a == @ { a = a + 1 }'; echo 'return a }'; } | expect_result 20001

{ echo 'fn f(a) { a = 20000'; repeat 20000 'if a == @ { a = -@ } else'; echo '{ } return a }'; } |
  expect_result -20000

{ echo 'fn f(a) {'; repeat 10000 'while a < @ { a = a + 1 }'; echo 'return a }'; } | expect_result 10000

# A thousand values are live at once.
{ echo 'fn f(a) {'; repeat 1000 'let v@ = a * @'; echo 'return 0'; repeat 1000 '+ v@'; echo '}'; } |
  expect_result 500500

# The deepest nesting that's allowed.
{ echo 'fn f(a) { return'; repeat 498 'a - ('; echo a; repeat 498 ')'; echo '}'; } | expect_result 1
{ echo 'fn f(a) {'; repeat 498 'if a {'; echo 'a = 7'; repeat 498 '}'; echo 'return a }'; } |
  expect_result 7

{ echo 'fn f(a) { return g5000(a) }'; repeat 5000 'fn g@(a) { return @ - a * a }'; } | expect_result 4999
