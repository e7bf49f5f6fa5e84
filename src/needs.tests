import ./check { Checked }
import ./compiler
import ./limits { Limits }
import ./listing
import ./random_scripts
import ./stages { listing_of }
import ./tally

fn rows_of(script: Str, reach: code.Reach = 4) -> List<Text> {
  listing.needs_rows(compiler.compile(script, reach))
}

test "arguments count even if they're never used, and so does a path that no numbers take" {
  expect rows_of("fn f(a, b, c) \{ return 1 }") == ["f stack 3 slots 0 calls 1"]
  expect rows_of(
    "fn f() \{ if 0 \{ return g(1, 2, 3) - 5 }  return 1 }  fn g(a, b, c) \{ return a }"
  ) == ["f stack 3 slots 0 calls 2", "g stack 3 slots 0 calls 1"]
}

test "calls that come one after another don't add up" {
  script = "fn f(a, b, c) \{ return g(g(a, b, c), 1, 2) }  fn g(a, b, c) \{ return a - c - b + a }"
  expect rows_of(script, reach: 2)[1] == "g stack 3 slots 1 calls 1"
  expect rows_of(script, reach: 2)[0] == "f stack 3 slots 1 calls 2"
}

test "functions that call one another share a figure, which their callers add to" {
  script = """
    fn outer(a, b) \{ return a - even(b) }
    fn even(n) \{ if n \{ return odd(n) }  return 1 }
    fn odd(n) \{ return even(last(n, 1, 2, 3)) }
    fn last(a, b, c, d) \{ return d }
    """
  expect rows_of(script) == [
    "outer stack 5 slots 0 calls unbounded",
    "even stack 4 slots 0 calls unbounded",
    "odd stack 4 slots 0 calls unbounded",
    "last stack 4 slots 0 calls 1",
  ]
}

test "slots are unbounded if a function on the way round has one, and not if it only calls one" {
  deep = "fn deep(a, b, c) \{ return a - c - b + a }"
  expect rows_of("fn f(n) \{ return f(deep(n, 1, 2)) }  {deep}", reach: 2)[0]
    == "f stack 3 slots 1 calls unbounded"
  expect rows_of("fn f(n) \{ return g(n, 1, 2) }  fn g(a, b, c) \{ return f(a - c - b + a) }", 2)
    == ["f stack 3 slots unbounded calls unbounded", "g stack 3 slots unbounded calls unbounded"]
}

fn expect_tallied(checked: Checked, script: Str) {
  expect listing.needs_rows(checked) == tally.needs_rows(listing_of(checked, script))
}

test "the figures are what a random script's listing adds up to" {
  set_time_limit(120s)
  reach = each(2, 4)
  for seed in 0..300 {
    script = random_scripts.calling_script(seed)
    expect_tallied(compiler.compile(script, reach), script)
  }
}

test "the figures are what a fitted script's listing adds up to" {
  set_time_limit(120s)
  stack = each(4, 6)
  scripts = List.filled_by(100, seed => random_scripts.calling_script(seed))
    + List.filled_by(20, seed => random_scripts.script(seed, 2, max_width: stack))
  for script in scripts {
    expect_tallied(compiler.compile(script, 4, Limits { stack }), script)
  }
}
