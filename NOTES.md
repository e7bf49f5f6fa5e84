# Notes

## Open questions
- Should variables that a loop only passes among themselves count as unread, as in
  `while n { a, b, n = b, a, n - 1 }  return 0`? The next time round does read them, so for now rule 14
  leaves such a function as it is, and it may store them, unless it also has an unread assignment.

## Rules that must always hold
1. The stack code gives me the same numbers as my source. If the source would overflow or divide by
   zero, the code stops with that same error.
2. No instruction reaches deeper than my machine allows, or below the values of its own call.
3. However the code gets to a label, the stack is arranged as the label says.
4. A function leaves its results behind, and nothing else.
5. The names that are listed beside an instruction are what the stack really holds.
6. Every valid script compiles, however short the reach and however many values it assigns at once,
   unless rule 9 refuses it. Memory is used only by a function in which a value would sink too deep,
   or pile higher than `--stack` allows. So a function that doesn't have to be fitted uses none:
   - if it never has more values at once than my machine can reach, or
   - if its listing without `--stack` for some other reach uses none, and has no `dup` or `swap`
     that's deeper than my machine allows. That reach can be up to 8, or too long to matter.

   With a reach that's too long to matter, no such function uses memory. One that has to be fitted
   uses none if the values that it has at once are all within reach, and all fit on the stack along
   with what its calls need.
7. No run ever holds more values, slots or calls at once than `needs` says, and so never more than
   `--stack` and `--slots` allow. Fitted code keeps rules 1 to 5.
8. `--stack` doesn't change code that already fits. `--slots` changes code only where the script
   would be refused for slots. It then gets exactly the code that the largest smaller `--stack`, of 16
   or less, gives without `--slots`, among those whose figures are all within `--slots`. No `--stack`
   counts as larger than any.
9. A script is refused if a function takes or returns more values than `--stack` allows, or if its
   `slots` figure, after any fitting, is unbounded or over `--slots` and rule 8 finds no other code.
   The refusal is the one for the options that were given. That goes for the whole script, whichever
   function is run.
10. No listing spends an instruction on an operator that shortening takes away, except as rule 1
    needs. README.md says what's shortened. The figures, the limits and rule 6 go by the shorter code.
11. A script with nothing to shorten has exactly the listing, trace and figures that it would have
    without shortening.
12. No text after a carriage return is silently taken as part of a comment.
13. A script that's accepted with a `--stack` of 16 or less is accepted with any larger one, or none,
    for the same reach and `--slots`. Whichever code it gets keeps rules 1 to 5 and 7.
14. Assigning a value to a variable that isn't read afterward is no reason to store that value. Its
    operators and calls still run, in order, and can still stop the run. This rule changes no function
    that has no such assignment, except that under `--stack` a caller is fitted around its callees'
    code, as rules 7 and 8 need.

## Other rules
- A call may pass or return more values than the machine can reach. They stay on the stack, and a
  call only decides whose they are. Whoever uses them has to dig them out.
- A value "would sink too deep" when the compiler finds no order that avoids it. Rule 6 says when
  it's sure to find one. Otherwise a function may use memory even though some cleverer order would
  do without.
- Only LF or CR LF ends a line. Outside a comment, a carriage return by itself counts as a space.
  Text after one in a comment is a mistake in the grammar, at that comment's first carriage return.
- Operators and calls that aren't shortened away run in the order that they're written, even if
  their value isn't used. Only the order of the operands on the stack is the compiler's to pick.
- In a function that assigns a variable and doesn't read it, a variable also counts as unread if its
  value only ever goes to others that are. The function is planned as if those assignments weren't
  there. Rarely, the plan that's found then has more slots than one that made them.
- Times 0 doesn't switch off an error, as in `a / b * 0`, `(a + b) * 0` or `f(a) * 0`. `1 / 0`, or
  numbers whose answer doesn't fit, isn't a mistake in the script, and stops only a run that gets to it.
- A shortened script is judged by its short form, even if the long form would need fewer slots.
- In something that's multiplied by 0, these count as able to stop the run, whatever their operands
  could really be: a call, `+`, `-` and `*`, a `/` or `%` by anything but a number other than 0, and
  a `/` by -1. They stay, with their operands. If one is in a later part of an `and` or `or`, so does
  that `and` or `or`, up to the end of that part. The rest goes, so `(a / 100 < b) * 0` is one `push`.
- `and` and `or` group from the left, so `2 and 3 and a` is shortened to `1 and a`. `a and 2 and 3`
  and `0 and a` aren't shortened.
- A variable can't be declared while another of the same name is in scope.
- A statement that follows `return`, `break` or `continue`, or a loop that never ends, is an error.
  Only a `while` on a plain number other than 0, as it's written, counts as never ending by itself.
  So `while 1 + 1` pushes 2 and tests it.
- A function has at least one result. A call that has several can only be the whole right side of a
  `let` or an assignment.
- Comparisons don't chain, so `a < b < c` is an error.
- Blocks and expressions nest at most 500 deep, to protect the compiler's own stack. Long sums and
  `else if` chains don't count as nesting.
- Only one of a script's mistakes is reported, and not always the earliest. One in its grammar, or
  a function whose `return`s are missing or disagree, comes before any other.
- A loop that never ends runs until it's interrupted.
- A variable that's called `_` is listed with a number, as in `_$0`, since `_` by itself is a value
  that won't be used again.
- A path into a label may still have a name for a place that the label lists as `_`.
- In choosing between plans, one that uses no memory beats any that does. After that, a load or a
  store counts as three other moves, and a move in a loop as eight outside it. The search has a
  fixed budget, so the same script always gets the same code, and a very large function gets less
  tuning. A function that needs memory is searched up to nine times, so it's slower to compile, and
  one that has to be fitted up to nine times more.
- Functions are fitted from the called to their callers. One that's only too high because of what it
  calls keeps its code if that fits once they're fitted. A fitted function may take the whole stack,
  whatever its callers then have to store.
- Code that's within both limits takes no longer to compile for `--slots`. Refusing an ordinary script
  takes seconds at most: a smaller stack is given up at the first function that needs too many slots.
- Under `--stack`, a call that can lead back to its caller has nothing under its arguments.
- In choosing between plans for a function that has to be fitted, the one with fewer slots wins,
  whatever its moves cost.
- A mistake in the script is reported before a refusal for the stack, that before one for slots, and
  all of them before a `run` of a function that isn't there. A refusal names the first such function
  in the script, and gives the position of the word `fn`.
