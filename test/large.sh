#!/bin/sh
# Runs scripts that are far larger than a terminal's, each in a different direction.
set -e

# Prints the text once for each number from 1 to the count, with that number in place of each @.
repeat() {
  awk -v count="$1" -v text="$2" 'BEGIN {
    pieces = split(text, piece, "@")
    for (n = 1; n <= count; n++) {
      line = piece[1]
      for (at = 2; at <= pieces; at++) line = line n piece[at]
      print line
    }
  }'
}

# Reads a script, and checks that it can be listed and that its function f turns 1 into the result,
# even on the smallest stack.
expect_result() {
  cat > script
  "$PROGRAM" list script > /dev/null
  expect_same "$1" "$("$PROGRAM" run script f 1)"
  expect_same "$1" "$("$PROGRAM" run script f 1 --stack 2)"
}

expect_same() {
  [ "$2" = "$1" ] || { echo "expected $1, but got $2"; exit 1; }
}

# Checks the last function's figures, with the options that follow them.
expect_needs() {
  expected=$1
  shift
  expect_same "$expected" "$("$PROGRAM" needs script "$@" | tail -n 1)"
}

# Checks the message of a refusal, with the options that follow it.
expect_refusal() {
  expected=$1
  shift
  code=0
  "$PROGRAM" needs script "$@" 2> error || code=$?
  expect_same "1 $expected" "$code $(cat error)"
}

{ echo 'fn f(a) { return a'; repeat 100000 '+ a'; echo '}'; } | expect_result 100001

{ echo 'fn f(a) {'; repeat 20000 'if a == @ { a = a + 1 }'; echo 'return a }'; } | expect_result 20001

{ echo 'fn f(a) { a = 20000'; repeat 20000 'if a == @ { a = -@ } else'; echo '{ } return a }'; } |
  expect_result -20000

{ echo 'fn f(a) {'; repeat 10000 'while a < @ { a = a + 1 }'; echo 'return a }'; } | expect_result 10000

# Long chains that are shortened, with and without parts that have to stay.
{ echo 'fn f(a) { return 0'; repeat 100000 '+ @ * 1 + a * 0'; echo '}'; } | expect_result 5000050000
expect_needs 'f stack 1 slots 0 calls 1'
{ echo 'fn f(a) { return 0'; repeat 30000 '+ @ / a * 0'; echo '+ a'; repeat 30000 '- -a * 0'; echo '}'; } |
  expect_result 1
{ echo 'fn f(a) { return a'; repeat 30000 '+ -a * 0 + a'; echo '}'; } | expect_result 30001
{ echo 'fn f(a) { return 1'; repeat 30000 'and -a * 0 + @'; echo '}'; } | expect_result 1

# A thousand values are live at once.
{ echo 'fn f(a) {'; repeat 1000 'let v@ = a * @'; echo 'return 0'; repeat 1000 '+ v@'; echo '}'; } |
  expect_result 500500

# The deepest nesting that's allowed.
{ echo 'fn f(a) { return'; repeat 498 'a - ('; echo a; repeat 498 ')'; echo '}'; } | expect_result 1
{ echo 'fn f(a) { return'; repeat 498 '0 or a and a <= a + 0 * ('; echo a; repeat 498 ')'; echo '}'; } |
  expect_result 1
{ echo 'fn f(a) { return'; repeat 498 '0 or a and a <= -a * 0 + a * ('; echo a; repeat 498 ')'; echo '}'; } |
  expect_result 1
{ echo 'fn f(a) {'; repeat 498 'if a {'; echo 'a = 7'; repeat 498 '}'; echo 'return a }'; } |
  expect_result 7

{ echo 'fn f(a) { return g5000(a) }'; repeat 5000 'fn g@(a) { return @ - a * a }'; } | expect_result 4999

# A thousand values are assigned at once, and then passed round.
{
  echo 'fn f(a) { let first'; repeat 1000 ', v@'; echo '= 0'; repeat 1000 ', a * @'
  echo 'first'; repeat 1000 ', v@'; echo '='; repeat 1000 'v@,'; echo 'first'
  echo 'return first * 1000000'; repeat 1000 '+ v@'; echo '}'
} | expect_result 1500499

# A value is handed on through 20,000 variables and as many loops, and never read.
{
  echo 'fn f(a) { let v0 = a'
  awk 'BEGIN { for (n = 1; n <= 20000; n++) print "let v" n " = v" n - 1 " while a < 2 { a = a + 1 }" }'
  echo 'return a }'
} | expect_result 2

# Each of 5,000 functions calls the one before it twice, so there are far too many paths to follow.
chain() {
  awk 'BEGIN { for (n = 1; n <= 5000; n++) print "fn g" n "(a) { return g" n - 1 "(a) + g" n - 1 "(a) }" }'
}

{ echo 'fn g0(a) { return a }'; chain; } > script
expect_needs 'g5000 stack 5001 slots 0 calls 5001'
expect_needs 'g5000 stack 2 slots 9998 calls 5001' --stack 2

# Nearly all of them have to be fitted to each smaller stack before the script can be refused.
expect_refusal 'stacker: script:5001:1: `g5000` needs 9,970 slots, but --slots is 9969' --stack 16 --slots 9969

# Now they can all lead to one another.
{ echo 'fn g0(a) { return g5000(a) }'; chain; } > script
expect_needs 'g5000 stack unbounded slots 0 calls unbounded'
expect_needs 'g5000 stack 2 slots unbounded calls unbounded' --stack 2
