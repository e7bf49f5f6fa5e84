# Reviews

## 2027-01-09, at c2f119f

**No bug found.**

### What was tried, on the built program
- Thousands of random scripts, with loops, recursion, several results and the extreme numbers, at
  reaches from 2 to 100, with and without `--stack`. A separate interpreter and a separate machine
  for the printed listing agreed on every result and error. No run passed its reach or its figures.
- 11,000 small scripts at nine reaches and five stacks each, against rules 6 and 8 of NOTES.md.
- 55,000 expressions, in returns, assignments and conditions, against a separate model of
  shortening. Each listing had just the expected arithmetic, comparisons and calls. The 30,000 with
  nothing to shorten had exactly the listing of the build before shortening.
- Odd text and command lines: names that begin with keywords, CR LF, an empty file, bytes that
  aren't UTF-8, badly written numbers, the largest limits, a folder as FILE and a full disk.
- Size: price tables of 3,000 branches, 300 constants, 200 arguments, 100 nested loops and
  expressions nested 497 deep. None took over 6 s.

### For the owner to decide
README.md or NOTES.md allows each of these, but they could hurt. The worst is first.

1. **A script can be refused for a larger terminal, though it's accepted for a smaller one.**

       fn f(a, b, c, d) {
         if 100 > b { a = d * 100 / (c - b) }
         return d + d * 100 - (100 + b - (a - c))
       }

   `needs FILE --stack 6 --slots 0` prints `f stack 6 slots 0 calls 1`. With `--stack 7`, 8 or 100
   it exits 1 with "`f` needs 1 slot, but --slots is 0", though the code for 6 would run there too.
   That follows from rule 8, and from the slots not always being the fewest. It's rare: 3 of 51,000
   small functions of this kind had more slots on a larger stack. Should a refusal for slots try
   harder first, or say that a smaller `--stack` may help?
2. **A carriage return by itself doesn't end a comment, so code is skipped with no warning.**
   `fn f(a){ # member<CR> a = a - 5<LF> return a}` turns 10 into 10, and not 5. If all of a file's
   lines end in CR and the first is a comment, it has no functions: `list` and `needs` print nothing
   and exit 0, even with a `--stack` that's too small. Should a lone CR end the line, or be a mistake?
3. **A charge that's switched off by `* 0` can still cost instructions, and stop an order.**
   `food * count * 0` lists `mul`, `drop`, `push 0`, though the ticket says that it "needs no `mul`".
   `food + food / guests * 0` exits 3 when `guests` is 0. This is the first open question in NOTES.md.
4. **`60 / 0` passes `list` and `needs` with no warning,** and stops only a run that gets to it. This
   is the second open question.
5. **Each function that needs memory can take about a second to compile.** Twenty functions of 30
   statements each took 18 s on a busy machine. Every `run` pays that, whichever function it calls.
