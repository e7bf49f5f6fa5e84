# Notes

## Rules that must always hold
1. **The stack code gives me the same numbers as my source,** or stops with the same overflow or
   division by zero. Operators and calls that aren't shortened away run in the order that they're
   written, even if their value isn't used or is multiplied by 0. Only the order of the operands on
   the stack is the compiler's to pick. An operator on numbers that has no answer, such as `1 / 0`,
   isn't a mistake in the script, and stops only a run that gets to it.

   In something that's multiplied by 0, these count as able to stop the run, whatever their operands
   could really be: a call, `+`, `-` and `*`, a `/` or `%` by anything but a number other than 0, and
   a `/` by -1. They stay, with their operands. If one is in a later part of an `and` or `or`, so does
   that `and` or `or`, up to the end of that part. The rest goes, so `(a / 100 < b) * 0` is one `push`.
2. **No instruction reaches deeper than my machine allows,** or below the values of its own call. A
   call may pass or return more values than the machine can reach, since it only decides whose they
   are. Whoever uses them has to dig them out.
3. **However the code gets to a label, the stack is arranged as the label says.** A path may still
   have a name for a place that the label lists as `_`.
4. **A function leaves its results behind, and nothing else.**
5. **The names that are listed beside an instruction are what the stack really holds.**
6. **Memory is used only by a function in which a value would sink too deep,** or pile higher than
   `--stack` allows. A value would sink too deep when the compiler finds no order that avoids it,
   though a cleverer one might. A function that doesn't have to be fitted is sure to use no memory:
   - if it never has more values at once than my machine can reach, or
   - if its listing without `--stack` for some other reach uses none, and has no `dup` or `swap`
     that's deeper than my machine allows. That reach can be up to 8, or too long to matter.

   With a reach that's too long to matter, no such function uses memory. One that has to be fitted
   uses none if the values that it has at once are all within reach, and all fit on the stack along
   with what its calls need.
7. **No run ever holds more values, slots or calls at once than `needs` says,** and so never more
   than `--stack` and `--slots` allow. Whichever code a script gets for those, it keeps rules 1 to 5.
8. **A valid script is only changed or refused where my limits call for it,** however short the reach
   and however many values it assigns at once. The whole script is judged, whichever function is run.
   - `--stack` doesn't change code that already fits. It refuses a script only if a function takes or
     returns more values than it allows.
   - `--slots` changes nothing unless a function's `slots` figure, after any fitting, is unbounded or
     over it. The script then gets exactly the code that the largest smaller `--stack`, of 16 or
     less, gives without `--slots`, among those whose figures are all within `--slots`. No `--stack`
     counts as larger than any. If there's no such code, the refusal is the one for my own options.
   - So a script that's accepted with a `--stack` of 16 or less is accepted with any larger one, or
     none, for the same reach and `--slots`.
9. **No listing spends an instruction on an operator that shortening takes away,** except as rule 1
   needs. README.md says what's shortened. The figures, the limits and rule 6 go by the shorter code,
   even if the long form would need fewer slots.
10. **No text after a carriage return is silently taken as part of a comment.** It's a mistake in the
    grammar, at that comment's first carriage return. Outside a comment, a carriage return by itself
    counts as a space.
11. **Assigning a value to a variable that isn't read afterward is no reason to store that value.** A
    function with such an unread assignment is planned as if those weren't there, and a variable of
    it also counts as unread if its value only ever goes to others that are. Rarely, that plan has
    more slots than one that made the assignments. In any other function, variables that a loop only
    passes among themselves count as read, as in `while n { a, b, n = b, a, n - 1 }  return 0`.

## Other rules

### Scripts
- A variable can't be declared while another of the same name is in scope.
- A statement that follows `return`, `break` or `continue`, or a loop that never ends, is a mistake.
  Only a `while` on a plain number other than 0, as it's written, counts as never ending by itself,
  so `while 1 + 1` doesn't.
- A loop that never ends runs until it's interrupted.
- A function has at least one result. A call that has several can only be the whole right side of a
  `let` or an assignment.
- Comparisons don't chain, so `a < b < c` is a mistake.
- `and` and `or` group from the left, so `2 and 3 and a` is shortened to `1 and a`. `a and 2 and 3`
  and `0 and a` aren't shortened.
- Blocks and expressions nest at most 500 deep, to protect the compiler's own stack. Long sums and
  `else if` chains don't count as nesting.

### Messages and listings
- Only one of a script's mistakes is reported, and not always the earliest. One in its grammar, or
  a function whose `return`s are missing or disagree, comes before any other.
- A mistake in the script is reported before a refusal for the stack, that before one for slots, and
  all of them before a `run` of a function that isn't there. A refusal names the first such function
  in the script, and gives the position of the word `fn`.
- A variable that's called `_` is listed with a number, as in `_$0`, since `_` by itself is a value
  that won't be used again.

### Choosing the code
- A plan that uses no memory beats any that does, and for a function that has to be fitted, one with
  fewer slots beats one with more. After that, a load or a store counts as three other moves, and a
  move in a loop as eight outside it.
- The search has a fixed budget, so the same script always gets the same code, and a very large
  function gets less tuning. A function that needs memory is searched up to nine times, so it's
  slower to compile, and one that has to be fitted up to nine times more.
- Functions are fitted from the called to their callers. One that's only too high because of what it
  calls keeps its code if that fits once they're fitted. A fitted function may take the whole stack,
  whatever its callers then have to store.
- Under `--stack`, a call that can lead back to its caller has nothing under its arguments.
- Code that's within both limits takes no longer to compile for `--slots`. Refusing an ordinary script
  takes seconds at most: a smaller stack is given up at the first function that needs too many slots.
