# Reviews

## 2027-01-09, at c2f119f

**No bug found.**

### What was tried, on the built program
- Thousands of random scripts, with loops, recursion, several results and the extreme numbers, at
  reaches from 2 to 100, with and without `--stack`. A separate interpreter and a separate machine
  for the printed listing agreed on every result and error. No run passed its reach or its figures.
- 11,000 small scripts at nine reaches and five stacks each, against rules 6 and 8 of NOTES.md.
- 55,000 expressions, in returns, assignments and conditions, against a separate model of
  shortening. Each listing had just the expected arithmetic, comparisons and calls. The 30,000 with
  nothing to shorten had exactly the listing of the build before shortening.
- Odd text and command lines: names that begin with keywords, CR LF, an empty file, bytes that
  aren't UTF-8, badly written numbers, the largest limits, a folder as FILE and a full disk.
- Size: price tables of 3,000 branches, 300 constants, 200 arguments, 100 nested loops and
  expressions nested 497 deep. None took over 6 s.

### For the owner to decide
README.md or NOTES.md allows each of these, but they could hurt. The worst is first.

1. **A script can be refused for a larger terminal, though it's accepted for a smaller one.**

       fn f(a, b, c, d) {
         if 100 > b { a = d * 100 / (c - b) }
         return d + d * 100 - (100 + b - (a - c))
       }

   `needs FILE --stack 6 --slots 0` prints `f stack 6 slots 0 calls 1`. With `--stack 7`, 8 or 100
   it exits 1 with "`f` needs 1 slot, but --slots is 0", though the code for 6 would run there too.
   That follows from rule 8, and from the slots not always being the fewest. It's rare: 3 of 51,000
   small functions of this kind had more slots on a larger stack. Should a refusal for slots try
   harder first, or say that a smaller `--stack` may help?
2. **A carriage return by itself doesn't end a comment, so code is skipped with no warning.**
   `fn f(a){ # member<CR> a = a - 5<LF> return a}` turns 10 into 10, and not 5. If all of a file's
   lines end in CR and the first is a comment, it has no functions: `list` and `needs` print nothing
   and exit 0, even with a `--stack` that's too small. Should a lone CR end the line, or be a mistake?
3. **A charge that's switched off by `* 0` can still cost instructions, and stop an order.**
   `food * count * 0` lists `mul`, `drop`, `push 0`, though the ticket says that it "needs no `mul`".
   `food + food / guests * 0` exits 3 when `guests` is 0. This is the first open question in NOTES.md.
4. **`60 / 0` passes `list` and `needs` with no warning,** and stops only a run that gets to it. This
   is the second open question.
5. **Each function that needs memory can take about a second to compile.** Twenty functions of 30
   statements each took 18 s on a busy machine. Every `run` pays that, whichever function it calls.

## 2027-01-09, at 7422eb4

**No bug found.** This review looked where the one above didn't.

### What was tried, on the built program
- 4,800 random scripts with `break`, `continue`, `while 1`, recursion, wide assignments and names such
  as `m0` and `_`, broken across lines at random, on stacks as small as 2. A separate interpreter
  agreed on every result, and on the line and column at which each run stopped, also for a
  `--max-calls` of 1 to 9. Each move and operator in the traces, apart from loads, did what it says.
- 48,000 damaged scripts, 33,000 of which had a mistake, many in a part that's multiplied by 0. Each
  got the same exit code and message as from the build before shortening (e95507f).
- Rule 6 of NOTES.md, against a separate count of the values that a function has at once, with calls
  and just enough reach and stack. None of 25,000 cases used memory that it shouldn't.
- 11,000 listings searched for wasted moves, and for a `slots` figure that differs from the listing's.
  No figure differed in a function without calls. Ten had a pair of moves that cancel, such as
  `swap 2`, `swap 2`, which README.md allows. See also item 3 below.
- menu.price cut short at every byte, twice over, inside a comment, through a link and a pipe, and its
  listing as input. Options repeated and on either side of the command, negative numbers among them,
  a function called `help`, and recursion 3,000,000 deep.
- Size: 2,000 functions, and 1,000 variables that are live across as many branches, took 7 s at most.
  Passing 200 values in a shuffled order took 11 s. A loop with 400 variables and 400 `continue`s took
  5 s, and one with 800 of each took 43 s, which is far beyond a pricing script.

### For the owner to decide
README.md or NOTES.md allows each of these. In each, `--slots` refuses a script that could have
fitted. The worst is first.

1. **A larger `--stack` needs more slots far more often once there are calls.** This is a second way
   into item 1 above. It happened to 202 of 19,000 small random scripts, which had many unused
   variables and wide assignments.

       fn fee(km) {
         let base, rate, low, high = 300, 45, 400, 900
         return base + km * rate
       }
       fn order(food, km) { return food + fee(km) }

   `needs FILE --slots 0` accepts this with `--stack 4` or 6. With `--stack 5` it exits 1 with
   "`order` needs 1 slot, but --slots is 0". `fee` fits 5, so by rule 8 it keeps the code that takes
   all 5, though it's fitted into 3 for `--stack 4`. Should a function that fits be fitted anyway, if
   that saves its caller from a refusal?
2. **Shortening can make a script need memory that it didn't need before.**

       fn f(a, b, c) {
         let less = c < b
         return not 100, a >= 7, less / less, b - 2, b or 1
       }

   `needs FILE --slots 0` printed `f stack 6 slots 0 calls 1` at e95507f, and now exits 1 with "`f`
   needs 1 slot". It's rare: the same 19,000 scripts gave 23 cases of more slots, and none of 40,000
   plain formulas went from none to some. Should a script that was accepted stay accepted?
3. **A value can be stored and never loaded,** if it's only assigned to a variable that isn't used.
   `fn f(food, tip) { let total, old_tip = food + 50, tip  return total }` with `--stack 2` lists
   `store m0` and no `load`, so `--slots 0` refuses it. A `drop` would do. Should such a value count
   as unused?
