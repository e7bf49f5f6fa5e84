// These tests run the real main on a simulated machine.
import server/scenarios { CommandResult, run_command }
import ./terminal

const menu: [u8] = embed "../examples/menu.price"

const discount = """
  fn discount(total, member) \{
    if member \{ total = total - 100 }
    return total
  }
  """

const sum = "fn sum(n) \{\n  if n == 0 \{ return 0 }\n  return n + sum(n - 1)\n}\n"

fn with_tool(scene: fn()) {
  files: List<(Str, [u8])> = [("menu", menu), ("discount", discount), ("binary", [0xff])]
  scenarios.run(main, autostart: false, files: files, scene)
}

fn printed(lines: [Str]) -> CommandResult { CommandResult { stdout: lines.join("\n") + "\n" } }

fn refused(exit_code: u8, message: Str) -> CommandResult {
  CommandResult { exit_code, stderr: "stacker: {message}\n" }
}

// Listing and running

test "run prints a function's results" with scenarios {
  reach = each(2, 3, 4, 1000)
  with_tool(() => {
    expect run_command("run menu line_total 700 3 1 --reach {reach}") == printed(["1890"])
    expect run_command("run menu split -7 2 --reach {reach}") == printed(["-3 -1"])
    expect run_command("run menu toppings 5 150 25 75 --reach {reach}") == printed(["525"])
    expect run_command("run menu bill 3 5 1 8 10 7 --reach {reach}") == printed(["838 3"])
  })
}

test "list shows the stack beside every instruction" with scenarios {
  with_tool(() => {
    expect run_command("list discount") == printed([
      "   1  discount:              [total member]",
      "   2    jz .end1             [total]",
      "   2    push 100             [total 100]",
      "   2    sub                  [total]",
      "   3  .end1:                 [total]",
      "   3    ret                  [total]",
      "      ; 4 instructions, with 0 copies, 0 swaps, 0 stores, 0 loads",
    ])
  })
}

test "list gives each move the line that needs it, and sets functions apart" with scenarios {
  script = "fn one() \{ return 1 }\nfn f(a) \{ let b = -a\n  return b, a }"
  with_tool(() => {
    expect run_command("list -", input: script) == printed([
      "   1  one:                   []",
      "   1    push 1               [1]",
      "   1    ret                  [1]",
      "      ; 2 instructions, with 0 copies, 0 swaps, 0 stores, 0 loads",
      "",
      "   2  f:                     [a]",
      "   2    dup 1                [a a]",
      "   2    neg                  [a b]",
      "   3    swap 2               [b a]",
      "   3    ret                  [b a]",
      "      ; 4 instructions, with 1 copy, 1 swap, 0 stores, 0 loads",
    ])
  })
}

// Returns a function that does without memory only if the machine can reach this deep.
fn needing_reach(depth: Int) -> Text {
  names = List.filled_by(depth, at => "v{at}").join(", ")
  "fn f({names}) \{ return {names}, v0 }"
}

test "the code reaches as deep as it's asked to and no deeper, which is 4 by default"
    with scenarios {
  (option, reach) = each(("", 4), ("--reach 2", 2), ("-r 3", 3), ("--reach 5", 5), ("-r 9", 9))
  depth = each(reach, reach + 1)
  numbers = "1 ".repeat(depth)
  with_tool(() => {
    for command in ["list -", "run - f {numbers} --trace"] {
      output = run_command("{command} {option}", input: needing_reach(depth)).stdout
      expect output.contains(" dup {reach} ") and not output.contains(" dup {reach + 1} ")
      expect output.contains(" store ") == (depth > reach)
    }
  })
}

test "a trace shows the numbers, and follows calls" with scenarios {
  script = "fn f(a) \{ let b = g(5)  return a + b }\nfn g(c) \{ return -c }"
  with_tool(() => {
    expect run_command("run - f 8 --trace", input: script) == printed([
      "   1    push 5               [a=8 5]",
      "   1    call g               [c=5]",
      "   2    neg                  [(-c)=-5]",
      "   2    ret                  [a=8 b=-5]",
      "   1    add                  [(a+b)=3]",
      "   1    ret                  [(a+b)=3]",
      "3",
    ])
  })
}

test "the menu's listing and trace hold up on a second machine" with scenarios {
  reach = each(2, 3, 4)
  with_tool(() => {
    listing = run_command("list menu --reach {reach}").stdout
    trace = run_command("run menu bill 3 5 1 8 10 7 --reach {reach} --trace").stdout
    expected = terminal.run(menu.utf8_lossy(), listing, reach, "bill", [3, 5, 1, 8, 10, 7])
    expect trace.lines().map(row => terminal.unpadded(row)) == expected + ["838 3"]
  })
}

test "a trace shows each slot's own number" with scenarios {
  script = "fn f(a, b, c, d) \{ return a, b, c, d, a }"
  with_tool(() => {
    trace = run_command("run - f 5 6 7 8 --reach 2 --trace", input: script).stdout
    expect trace.contains("dup 2                [a=5 b=6 a=5]  m0:d=8 m1:c=7\n")
  })
}

// Reading a script, and the exit codes

test "a script may be empty, or have a byte-order mark and CR LF" with scenarios {
  with_tool(() => {
    expect run_command("list -", input: "# nothing yet") == CommandResult {}
    expect run_command("run - f", input: "\u{feff}fn f() \{\r\n return 1 # one\r\n}\r\n")
      == printed(["1"])
  })
}

test "a carriage return may come outside a comment, or at the end of one" with scenarios {
  script = "# Prices\r\nfn f(a) \{ # member\r \t\r\n  a = a - 5\r  return a\r\n} # end\r"
  with_tool(() => {
    expect run_command("run - f 10", input: script) == printed(["5"])
  })
}

test "text that follows a carriage return in a comment is a mistake" with scenarios {
  message = "this carriage return doesn't end the line, so what follows it is still in the comment"
  with_tool(() => {
    expect run_command("run - f 10", input: "fn f(a) \{ # member\r a = a - 5\n return a }\n")
      == refused(1, "<stdin>:1:19: {message}")
    expect run_command(
      "needs - --stack 2",
      input: "# Prices\rfn f(a, b, c) \{\r  return a + b + c\r}\r",
    ) == refused(1, "<stdin>:1:9: {message}")
    expect run_command("list -", input: "fn f() \{\r return tax }\r\n# é\r!")
      == refused(1, "<stdin>:2:4: {message}")
  })
}

test "a mistake in a script exits with 1" with scenarios {
  with_tool(() => {
    expect run_command("list -", input: "fn f() \{\n  return tax\n}")
      == refused(1, "<stdin>:2:10: `tax` isn't declared here")
    expect run_command("list binary") == refused(1, "binary: it isn't UTF-8")
  })
}

test "a wrong request exits with 2" with scenarios {
  with_tool(() => {
    expect run_command("list missing") == refused(2, "\"missing\": no such file or folder")
    expect run_command("run menu tax 1") == refused(2, "the script has no function `tax`")
    expect run_command("run menu split 1") == refused(2, "`split` takes 2 numbers, not 1")
    expect run_command("run menu split 1 9223372036854775808").exit_code == 2
    expect run_command("list menu --reach 1").exit_code == 2
    expect run_command("list menu --stack 1").exit_code == 2
    expect run_command("list menu --slots -1").exit_code == 2
  })
}

test "a run that stops exits with 3, and says where" with scenarios {
  with_tool(() => {
    expect run_command("run menu split 5 0") == refused(3, "menu:14:16: division by zero")
    expect run_command("run menu line_total 9223372036854775807 2 0")
      == refused(3, "menu:5:20: the result doesn't fit in 64 bits")
    expect run_command("run - f -9223372036854775808", input: "fn f(a) \{ return 1 + -a }")
      == refused(3, "<stdin>:1:22: the result doesn't fit in 64 bits")
    expect run_command("run - f --max-calls 50", input: "fn f() \{ return f() }")
      == refused(3, "<stdin>:1:17: calls are nested more than 50 deep (see --max-calls)")
    expect run_command("run - sum 3 --max-calls 3", input: sum)
      == refused(3, "<stdin>:3:14: calls are nested more than 3 deep (see --max-calls)")
  })
}

// needs

test "needs prints each function's figures, for the code that list prints" with scenarios {
  with_tool(() => {
    expect run_command("needs menu") == printed([
      "line_total stack 3 slots 0 calls 1",
      "split stack 4 slots 0 calls 1",
      "toppings stack 6 slots 1 calls 1",
      "bill stack 10 slots 3 calls 2",
    ])
    expect run_command("needs menu --reach 2").stdout.contains("split stack 4 slots 1 calls 1\n")
  })
}

test "needs judges each figure of a recursive function alone" with scenarios {
  script = sum + """
    fn down(n) \{
      if n == 0 \{ return 7 }
      return down(n - 1)
    }
    fn start(n) \{ return sum(n) }
    """
  with_tool(() => {
    expect run_command("needs -", input: script) == printed([
      "sum stack unbounded slots 0 calls unbounded",
      "down stack 3 slots 0 calls unbounded",
      "start stack unbounded slots 0 calls unbounded",
    ])
  })
}

test "needs treats a file and its mistakes as list does" with scenarios {
  (arguments, input) = each(("missing", ""), ("binary", ""), ("-", ""), ("-", "fn f() \{ }"))
  with_tool(() => {
    expect run_command("needs {arguments}", input: input)
      == run_command("list {arguments}", input: input)
  })
}

// --stack

test "--stack has a caller make room for a function that already fits" with scenarios {
  script = """
    fn markup(price, rate) \{ return price * rate + price }
    fn order(fee, tip, price, rate) \{ return markup(price, rate) + tip + fee }
    """
  with_tool(() => {
    expect run_command("needs - --stack 4 --slots 1", input: script)
      == printed(["markup stack 3 slots 0 calls 1", "order stack 4 slots 1 calls 2"])
    expect run_command("run menu bill 3 5 1 8 10 7 --stack 6") == printed(["838 3"])
  })
}

test "--stack fits recursion, and --slots judges the fitted code" with scenarios {
  with_tool(() => {
    expect run_command("needs - --stack 2", input: sum)
      == printed(["sum stack 2 slots unbounded calls unbounded"])
    expect run_command("run - sum 100 --stack {each(2, 3, Int.max_value())}", input: sum)
      == printed(["5050"])
    expect run_command("run - sum 100 --slots 0", input: sum) == printed(["5050"])
    expect run_command("run - sum 100 --slots 0 --stack 1000", input: sum)
      == refused(1, "<stdin>:1:1: `sum` needs unbounded slots, but --slots is 0")
    expect run_command("needs - --stack 20 --slots 5", input: sum)
      == refused(1, "<stdin>:1:1: `sum` needs unbounded slots, but --slots is 5")
  })
}

test "a script may assign more values at once than the stack holds" with scenarios {
  script = """
    fn rotate(n) \{
      let a, b, c = 1, 2, 3
      while n > 0 \{
        a, b, c = b, c, a + b
        n = n - 1
      }
      return a * 100 + b * 10 + c
    }
    """
  with_tool(() => {
    expect run_command("run - rotate 4 --stack 2", input: script) == printed(["568"])
  })
}

test "a fitted assignment's targets take over the slots of its values" with scenarios {
  script = "fn f(x) \{ let a, b, c = x + 1, x + 2, x + 3  return a - b - c }\n"
  with_tool(() => {
    expect run_command("list - --stack 2", input: script) == printed([
      "   1  f:                     [x]",
      "   1    store m0             []  m0:x",
      "   1    load m0              [x]  m0:x",
      "   1    push 1               [x 1]  m0:x",
      "   1    add                  [(x+1)]  m0:x",
      "   1    store m1             []  m0:x m1:(x+1)",
      "   1    load m0              [x]  m0:x m1:(x+1)",
      "   1    push 2               [x 2]  m0:x m1:(x+1)",
      "   1    add                  [(x+2)]  m0:x m1:(x+1)",
      "   1    store m2             []  m0:x m1:(x+1) m2:(x+2)",
      "   1    load m0              [x]  m0:x m1:(x+1) m2:(x+2)",
      "   1    push 3               [x 3]  m0:x m1:(x+1) m2:(x+2)",
      "   1    add                  [(x+3)]  m1:(x+1) m2:(x+2)",
      "   1    load m1              [(x+3) (x+1)]  m1:(x+1) m2:(x+2)",
      "   1    store m0             [(x+3)]  m0:(x+1) m1:(x+1) m2:(x+2)",
      "   1    load m2              [(x+3) (x+2)]  m0:(x+1) m1:(x+1) m2:(x+2)",
      "   1    ; a, b, c = (x+1), (x+2), (x+3) [c b]  m0:a",
      "   1    swap 2               [b c]  m0:a",
      "   1    store m1             [b]  m0:a m1:c",
      "   1    load m0              [b a]  m0:a m1:c",
      "   1    swap 2               [a b]  m0:a m1:c",
      "   1    sub                  [(a-b)]  m1:c",
      "   1    load m1              [(a-b) c]  m1:c",
      "   1    sub                  [((a-b)-c)]",
      "   1    ret                  [((a-b)-c)]",
      "      ; 23 instructions, with 0 copies, 2 swaps, 5 stores, 7 loads",
    ])
  })
}

test "every kind of statement runs on the smallest terminal" with scenarios {
  script = """
    fn stamps(visits, goal) \{
      let got, free = 0, 0
      while 1 \{
        if visits == 0 \{ break }
        visits = visits - 1
        if visits % 5 == 0 \{ continue } else if visits % 2 \{ got = got + 2 } else \{ got = got + 1 }
        if got >= goal \{ got, free = got - goal, free + 1 }
      }
      return free, got
    }
    """
  with_tool(() => {
    expect run_command("run - stamps 12 5 --reach 2 --stack 2", input: script) == printed(["2 4"])
  })
}

test "--stack refuses the first function that takes or returns more, before --slots"
    with scenarios {
  command = each("list menu", "needs menu", "run menu split 1000 3")
  with_tool(() => {
    expect run_command("{command} --stack 5 --slots 0")
      == refused(1, "menu:30:1: `bill` takes 6 values, but --stack is 5")
    expect run_command("{command} --stack 3")
      == refused(1, "menu:18:1: `toppings` takes 4 values, but --stack is 3")
  })
}

test "a refusal for the stack says which count is too high, and comes after any mistake"
    with scenarios {
  with_tool(() => {
    expect run_command("list - --stack 2", input: "fn f(a) \{ return a, a, a }")
      == refused(1, "<stdin>:1:1: `f` returns 3 values, but --stack is 2")
    expect run_command("list - --stack 2", input: "fn f(a, b, c) \{ return a, b, c, 4 }")
      == refused(1, "<stdin>:1:1: `f` takes 3 values and returns 4 values, but --stack is 2")
    expect run_command(
      "list - --stack 2",
      input: "fn f(a, b, c) \{ return a }\nfn g() \{ return x }",
    ) == refused(1, "<stdin>:2:17: `x` isn't declared here")
  })
}

// --slots

test "--slots refuses the whole script at its first function that needs more" with scenarios {
  command = each("list menu", "needs menu", "run menu split 1000 3", "run menu missing")
  with_tool(() => {
    expect run_command("{command} --slots 0")
      == refused(1, "menu:18:1: `toppings` needs 1 slot, but --slots is 0")
    expect run_command("{command} --slots 2")
      == refused(1, "menu:30:1: `bill` needs 3 slots, but --slots is 2")
    expect run_command("{command} --slots 3") == run_command(command)
  })
}

test "no number of slots is enough for an unbounded figure" with scenarios {
  script = "  fn\nf(a, b, c) \{ return f(a - c - b + a, 1, 2) }"
  with_tool(() => {
    expect run_command("list - --reach 2 --slots 1000000", input: script)
      == refused(1, "<stdin>:1:3: `f` needs unbounded slots, but --slots is 1000000")
  })
}

const order = """
  fn net(food, off, drink, tip) \{ return tip - food * off / 100 + drink }
  fn order(food, tip) \{ return food + net(food, 10, 250, tip) }
  """

test "a script that needs too many slots gets the code for a smaller stack" with scenarios {
  with_tool(() => {
    expect run_command("needs - --stack 6 --slots 0", input: order)
      == printed(["net stack 4 slots 0 calls 1", "order stack 5 slots 0 calls 2"])
    for command in ["list -", "run - order 900 50 --trace"] {
      expect run_command("{command} --stack 6 --slots 0", input: order)
        == run_command("{command} --stack 5", input: order)
    }
  })
}

test "a script that's within its slots keeps its code" with scenarios {
  with_tool(() => {
    expect run_command("needs - --stack 6 --slots 1", input: order)
      == printed(["net stack 6 slots 0 calls 1", "order stack 6 slots 1 calls 2"])
  })
}

test "no --stack counts as larger than any" with scenarios {
  script = """
    fn f(a, b, c, d) \{
      if 100 > b \{ a = d * 100 / (c - b) }
      return d + d * 100 - (100 + b - (a - c))
    }
    """
  option = each("", "--stack 7", "--stack 17", "--stack {Int.max_value()}")
  with_tool(() => {
    expect run_command("needs - --slots 0 {option}", input: script)
      == printed(["f stack 6 slots 0 calls 1"])
  })
}

// Unread variables

test "a value isn't stored for a variable that isn't read" with scenarios {
  script = "fn f(food, tip) \{ let total, old_tip = food + 50, tip  return total }\n"
  with_tool(() => {
    expect run_command("needs - --stack 2 --slots 0", input: script)
      == printed(["f stack 2 slots 0 calls 1"])
  })
}

test "an assignment's row leaves out a variable that isn't read" with scenarios {
  script = """
    fn f(food, tip) \{
      let total, old_tip = food + 50, tip
      return total
    }
    """
  with_tool(() => {
    expect run_command("list - --stack 2", input: script) == printed([
      "   1  f:                     [food _]",
      "   2    drop                 [food]",
      "   2    push 50              [food 50]",
      "   2    add                  [(food+50)]",
      "   2    ; total = (food+50)  [total]",
      "   3    ret                  [total]",
      "      ; 4 instructions, with 0 copies, 0 swaps, 0 stores, 0 loads",
    ])
  })
}

test "variables that a loop only swaps count as read, unless another assignment is unread"
    with scenarios {
  script = """
    fn f(a, b, n) \{ while n \{ a, b, n = b, a, n - 1 }  return 0 }
    fn g(a, b, n) \{ let c = 1  while n \{ a, b, n = b, a, n - 1 }  return 0 }
    """
  with_tool(() => {
    expect run_command("needs - --stack 3", input: script)
      == printed(["f stack 3 slots 1 calls 1", "g stack 3 slots 0 calls 1"])
  })
}

test "an operator whose answer isn't read can still stop a fitted run" with scenarios {
  script = "fn f(food, guests) \{ let total, share = food + 50, food / guests  return total }\n"
  with_tool(() => {
    expect run_command("run - f 900 0 --stack 2", input: script)
      == refused(3, "<stdin>:1:57: division by zero")
  })
}

// Shortening

test "an operator on numbers is listed as its answer, in names too" with scenarios {
  script = """
    fn seconds(days) \{
      return days * (60 * 60 * 24)
    }
    """
  with_tool(() => {
    expect run_command("list -", input: script) == printed([
      "   1  seconds:               [days]",
      "   2    push 86400           [days 86400]",
      "   2    mul                  [(days*86400)]",
      "   2    ret                  [(days*86400)]",
      "      ; 3 instructions, with 0 copies, 0 swaps, 0 stores, 0 loads",
    ])
  })
}

test "every kind of operator is worked out when compiling" with scenarios {
  script = """
    fn a() \{ return -7 / 2 * 10 + -7 % 2 }
    fn b() \{ return -(3 - 5) }
    fn c() \{ return not 2 > 3 }
    fn d() \{ return (2 and 0) + (0 or 7) * 5 }
    """
  with_tool(() => {
    expect run_command("list -", input: script) == printed([
      "   1  a:                     []",
      "   1    push -31             [-31]",
      "   1    ret                  [-31]",
      "      ; 2 instructions, with 0 copies, 0 swaps, 0 stores, 0 loads",
      "",
      "   2  b:                     []",
      "   2    push 2               [2]",
      "   2    ret                  [2]",
      "      ; 2 instructions, with 0 copies, 0 swaps, 0 stores, 0 loads",
      "",
      "   3  c:                     []",
      "   3    push 1               [1]",
      "   3    ret                  [1]",
      "      ; 2 instructions, with 0 copies, 0 swaps, 0 stores, 0 loads",
      "",
      "   4  d:                     []",
      "   4    push 5               [5]",
      "   4    ret                  [5]",
      "      ; 2 instructions, with 0 copies, 0 swaps, 0 stores, 0 loads",
    ])
  })
}

test "shortening doesn't regroup operators" with scenarios {
  script = """
    fn first(hours) \{ return 60 * 60 * hours }
    fn last(hours) \{ return hours * 60 * 60 }
    fn refund(paid) \{ return 0 - paid }
    """
  with_tool(() => {
    expect run_command("list -", input: script) == printed([
      "   1  first:                 [hours]",
      "   1    push 3600            [hours 3600]",
      "   1    mul                  [(3600*hours)]",
      "   1    ret                  [(3600*hours)]",
      "      ; 3 instructions, with 0 copies, 0 swaps, 0 stores, 0 loads",
      "",
      "   2  last:                  [hours]",
      "   2    push 60              [hours 60]",
      "   2    mul                  [(hours*60)]",
      "   2    push 60              [(hours*60) 60]",
      "   2    mul                  [((hours*60)*60)]",
      "   2    ret                  [((hours*60)*60)]",
      "      ; 5 instructions, with 0 copies, 0 swaps, 0 stores, 0 loads",
      "",
      "   3  refund:                [paid]",
      "   3    push 0               [paid 0]",
      "   3    swap 2               [0 paid]",
      "   3    sub                  [(0-paid)]",
      "   3    ret                  [(0-paid)]",
      "      ; 4 instructions, with 0 copies, 1 swap, 0 stores, 0 loads",
    ])
  })
}

test "a trace shows the short form" with scenarios {
  script = """
    fn price(hour) \{
      if hour >= 12 + 4 \{ return 1200 - 1200 * 25 / 100 }
      return 1200
    }
    """
  with_tool(() => {
    expect run_command("run - price 17 --trace", input: script) == printed([
      "   2    push 16              [hour=17 16]",
      "   2    ge                   [(hour>=16)=1]",
      "   2    jz .end1             []",
      "   2    push 900             [900]",
      "   2    ret                  [900]",
      "900",
    ])
  })
}

test "a variable never counts as a number" with scenarios {
  script = """
    fn tax(food) \{
      let rate = 2 - 2
      return food * rate
    }
    """
  with_tool(() => {
    expect run_command("list -", input: script) == printed([
      "   1  tax:                   [food]",
      "   2    push 0               [food 0]",
      "   2    ; rate = 0           [food rate]",
      "   3    mul                  [(food*rate)]",
      "   3    ret                  [(food*rate)]",
      "      ; 3 instructions, with 0 copies, 0 swaps, 0 stores, 0 loads",
    ])
  })
}

test "the figures and the limits go by the shorter code" with scenarios {
  script = """
    fn fee(km) \{ return km + (2 + 3) * (4 + 5) }
    fn order(km) \{ return fee(km * (3 - 2)) - (10 - 2 * 5) }
    """
  with_tool(() => {
    expect run_command("needs - --stack 2 --slots 0", input: script)
      == printed(["fee stack 2 slots 0 calls 1", "order stack 2 slots 0 calls 2"])
  })
}

test "an answer counts as a number for the operator around it" with scenarios {
  script = """
    fn total(food) \{
      return 0 + 1 * food * 1 / 1 + 0 - food * 0 / 100
    }
    fn tip(food) \{
      return 0 * food + 50
    }
    """
  with_tool(() => {
    expect run_command("list -", input: script) == printed([
      "   1  total:                 [food]",
      "   2    ret                  [food]",
      "      ; 1 instruction, with 0 copies, 0 swaps, 0 stores, 0 loads",
      "",
      "   4  tip:                   [_]",
      "   5    drop                 []",
      "   5    push 50              [50]",
      "   5    ret                  [50]",
      "      ; 3 instructions, with 0 copies, 0 swaps, 0 stores, 0 loads",
    ])
  })
}

test "a mistake is reported even if it's multiplied by 0" with scenarios {
  script = "fn total(food, tip) \{\n  return food + tipp * 0\n}\n"
  with_tool(() => {
    expect run_command("list -", input: script)
      == refused(1, "<stdin>:2:17: `tipp` isn't declared here")
  })
}

test "the first mistake is reported, even in a part that can never run" with scenarios {
  script = """
    fn pair(a) \{ return a, a }
    fn f(a) \{
      if 0 and pair(a) * 0 \{ return tax }
      return a
    }
    """
  with_tool(() => {
    expect run_command("list -", input: script)
      == refused(1, "<stdin>:3:12: `pair` returns 2 values, not 1")
  })
}

test "a division stops the run even if it's multiplied by 0" with scenarios {
  script = "fn f(food, guests) \{\n  return food + food / guests * 0\n}\n"
  with_tool(() => {
    expect run_command("run - f 900 0", input: script)
      == refused(3, "<stdin>:2:22: division by zero")
  })
}
