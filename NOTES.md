# Notes

## Open questions
SPEC.md leaves these open. Each has the answer that the program follows today.

- **How many values can the machine reach?** Four, unless `--reach` gives another number. It has to
  be at least two, since an operator takes two values.
- **How large is a whole number?** It has 64 bits and a sign. A result that doesn't fit stops the
  run with an error, since a price that wrapped around would be worse than none.
- **Who owns the memory slots?** Each call has its own, as many as it needs, so a function can call
  itself.
- **May a call pass or return more values than the machine can reach?** Yes. They stay on the stack,
  and a call only decides whose they are. Whoever uses them has to dig them out.
- **When would a value "sink too deep"?** When the compiler finds no order that avoids it. Rule 6
  says when it's sure to find one. Otherwise a function may use memory even though some cleverer
  order would do without. Ruling that out would take a search of every order.
- **Does a carriage return by itself end a line?** No, only LF or CR LF does. So a comment runs on
  past one, and hides what an editor may show as the next line. It could be refused instead.

## Rules that must always hold
1. The stack code gives me the same numbers as my source. If the source would overflow or divide by
   zero, the code stops with that same error.
2. No instruction reaches deeper than my machine allows, or below the values of its own call.
3. However the code gets to a label, the stack is arranged as the label says.
4. A function leaves its results behind, and nothing else.
5. The names that are listed beside an instruction are what the stack really holds.
6. Every valid script compiles, however short the reach, and memory is used only by a function in
   which a value would sink too deep. So a function uses none:
   - if it never has more values at once than my machine can reach, or
   - if its listing for some other reach uses none, and has no `dup` or `swap` that's deeper than my
     machine allows. That reach can be up to 8, or too long to matter.

   With a reach that's too long to matter, no function uses memory.

## Other rules
- Operators and calls run in the order that they're written, even if their value isn't used. Only
  the order of the operands on the stack is the compiler's to pick.
- A variable can't be declared while another of the same name is in scope.
- A statement that follows `return`, `break` or `continue`, or a loop that never ends, is an error.
  Only a `while` on a plain number other than 0 counts as never ending by itself.
- A function has at least one result. A call that has several can only be the whole right side of a
  `let` or an assignment.
- Comparisons don't chain, so `a < b < c` is an error.
- Blocks and expressions nest at most 500 deep, to protect the compiler's own stack. Long sums and
  `else if` chains don't count as nesting.
- Only one of a script's mistakes is reported, and not always the earliest. One in its grammar, or
  a function whose `return`s are missing or disagree, comes before any other.
- A loop that never ends runs until it's interrupted.
- A variable that's called `_` is listed with a number, as in `_$0`, since `_` by itself is a value
  that won't be used again.
- A path into a label may still have a name for a place that the label lists as `_`.
- In choosing between plans, one that uses no memory beats any that does. After that, a load or a
  store counts as three other moves, and a move in a loop as eight outside it. The search has a
  fixed budget, so the same script always gets the same code, and a very large function gets less
  tuning. A function that needs memory is searched up to nine times, so it's slower to compile.
