# Notes

## Open questions
SPEC.md leaves these open. Each has the answer that the program follows today.

- **How many values can the machine reach?** Four, unless `--reach` gives another number. It has to
  be at least two, since an operator takes two values.
- **How large is a whole number?** It has 64 bits and a sign. A result that doesn't fit stops the
  run with an error, since a price that wrapped around would be worse than none.
- **Who owns the memory slots?** Each call has its own, as many as it needs, so a function can call
  itself.
- **May a call pass or return more values than the machine can reach?** Yes. They stay on the stack,
  and a call only decides whose they are. Whoever uses them has to dig them out.

## Rules that must always hold
1. The stack code gives me the same numbers as my source. If the source would overflow or divide by
   zero, the code stops with that same error.
2. No instruction reaches deeper than my machine allows, or below the values of its own call.
3. However the code gets to a label, the stack is arranged as the label says.
4. A function leaves its results behind, and nothing else.
5. The names that are listed beside an instruction are what the stack really holds.
6. Every valid script compiles, however short the reach, and memory is used only by a function in
   which a value would sink too deep.
