import ./trial { planned, tree_of }

const ask_number = """
  def ask_number(prompt):
      while True:
          try:
              number = int(input(prompt))
              if 0 <= number <= 100: return number
          except ValueError:
              print('Not a number')
  if ask_number('Battery: ') < 50: input('Swap? ')
  """

test "a reply that a handler asks for again is rejected" {
  expect planned(ask_number, "battery=4_9 swap=y") == "4_9 y."
  expect planned(ask_number, "battery=4.9 swap=y") == "4.9, asked again"
  expect planned(ask_number, "battery=101 swap=y") == "101, asked again"
  expect tree_of(ask_number) == """
    ? battery  "Battery: "  (line 4)
      until a reply is accepted:  (line 2)
        if ValueError isn't raised:  (line 6)
          if 0 <= number <= 100:  (line 5)
            accept the reply
    if ask_number('Battery: ') < 50:  (line 8)
      ? swap  "Swap? "  (line 8)
    """
}

test "an exception goes to the first handler of its class, by way of each finally" {
  script = """
    class Scrap(Exception): pass
    class Swollen(Scrap): pass
    def check():
        try:
            reply = input('a')
            if reply == 'swollen': raise Swollen('battery')
            assert reply != 'bad'
            return 1 / int(reply)
        except KeyError: input('never')
        except ArithmeticError: raise
        finally: input('b')
    try: check()
    except (Scrap, ZeroDivisionError): input('c')
    else: input('d')
    """
  expect planned(script, "a=1 b=b c=c d=d") == "1 b d."
  expect planned(script, "a=0 b=b c=c d=d") == "0 b c."
  expect planned(script, "a=swollen b=b c=c d=d") == "swollen b c."
  expect planned(script, "a=bad b=b c=c d=d") == "bad b, fails with AssertionError"
}

test "a call that may fail stops the plan where the failure could first change the questions" {
  start = "input('a')\ntry:\n  open('f')\n  input('b')\n"
  rest = each(
    "except OSError: input('c')",
    "except OSError: pass\ninput('c')",
    "finally: input('c')",
    "except OSError: exit()\ninput('c')",
  )

  expect planned(start + rest, "a=1 b=2 c=3") == "1, unknowable open('f')"
}

test "a call that may fail doesn't stop the plan if the questions are the same either way" {
  start = "input('a')\ntry: log = open('f')\n"
  rest = each("except OSError: log = None", "except OSError: raise", "finally: print()")
  expect planned("{start}{rest}\ninput('b')", "a=1 b=2") == "1 2."
}

test "a return that a failure would skip is unknowable" {
  script = "def f():\n  try:\n    open('f')\n    return input('a')\n  except OSError: pass\nf()\ninput('b')"
  expect planned(script, "a=1 b=2") == ", unknowable open('f')"
}

test "a handler around the whole script changes nothing" {
  script = """
    def main():
        with open('log', 'a') as log: log.write(input('a'))
        int(input('b'))
    try: main()
    except KeyboardInterrupt: input('c')
    except Exception as e: exit(f'Failed: \{e}')
    """
  expect planned(script, "a=1 b=2") == "1 2."
  expect planned(script, "a=1 b=x") == "1 x, fails with SystemExit"
}

test "a finally that cancels a break leaves the loop's else to run" {
  script = "for p in 'a':\n  try: break\n  finally: continue\nelse: input('a')"
  expect planned(script, "a=1") == "1."
}

test "a script that's written for both Pythons is followed as Python 3 would run it" {
  script = "try: input = raw_input\nexcept NameError: pass\ninput('a')"
  expect planned(script, "a=1") == "1."
}

test "a module that some machines lack is unknowable" {
  script = "try:\n  import winreg\nexcept ImportError: input('a')"
  expect planned(script, "a=1") == ", unknowable import winreg"
  expect planned(script.replace("winreg", "json"), "a=1") == "."
}

test "contextlib.suppress is a handler" {
  script =
    "from contextlib import suppress\nwith suppress(ValueError):\n  int(input('a'))\n  input('b')"
  expect planned(script, "a=x b=2") == "x."
}

test "an error that the script's own context manager swallows doesn't make it fail" {
  script = """
    class Quiet:
        def __enter__(self): return self
        def __exit__(self, kind, error, trace): return kind is ValueError
    with Quiet():
        int(input('a'))
        input('b')
    input('c')
    """

  expect planned(script, "a=1 b=2 c=3") == "1 2 3."
  expect planned(script, "a=x b=2 c=3") == "x 3."
  expect planned(script.replace("ValueError", "KeyError"), "a=x c=3") == "x, fails with ValueError"

  in_loop =
    script.replace("with Quiet():", "while True:\n  with Quiet():").replace("input('b')", "break")
  expect planned(in_loop, "a=1 c=3") == "1 3."
  expect planned(in_loop, "a=x a#2=1 c=3") == "x, asked again"
}

test "a failing exit code is a rejection, though its number isn't known" {
  script = """
    import sys
    def main():
        size = input('Size: ')
        try:
            open('log', 'a').write(size)
            int(size)
        except OSError: return 2
        except ValueError: return 1
    sys.exit(main())
    """
  expect planned(script, "size=500") == "500."
  expect planned(script, "size=big") == "big, fails with SystemExit"
}

// Exit codes, by whether the script has failed whatever the machine is like.
const failing_codes: List<Text> = [
  "1",
  "True",
  "'Bad'",
  "os.EX_DATAERR",
  "errno.EINVAL",
  "f'\{sys.argv[0]}: bad'",
  "' '.join([sys.argv[0], 'bad'])",
  "1 if os.cpu_count() else 2",
]

const clean_codes: List<Text> = ["0", "None", "False", "os.EX_OK", "os.system('wipe')"]

test "a script fails if every code that it may exit with is a failure" {
  codes = failing_codes + clean_codes
  (first, second) = (codes[each(0..codes.size)], codes[each(0..codes.size)])
  way = each(
    "sys.exit((<A>) if os.getuid() else (<B>))",
    "code = <A>\ntry: open('f')\nexcept OSError: code = <B>\nraise SystemExit(code)",
    "def f():\n  for name in os.listdir():\n    if name: return <A>\n  return <B>\nexit(f())",
  )

  script = "import errno, os, sys\ninput('a')\n" + way.replace("<A>", first).replace("<B>", second)
  always_fails = failing_codes.has(first) and failing_codes.has(second)
  expect planned(script, "a=1") == if always_fails { "1, fails with SystemExit" } else { "1." }
}

test "a script fails if it exits with what it says of a reply's error" {
  code = each("e", "str(e)", "e.args[0]", "traceback.format_exc()")
  script = "import sys, traceback\ntry: int(input('a'))\nexcept ValueError as e: sys.exit({code})"
  expect planned(script, "a=x") == "x, fails with SystemExit"
}

test "a handler for a library's base class catches the error" {
  script = """
    import decimal
    try: decimal.Decimal(input('Weight: '))
    except decimal.DecimalException: input('Estimate: ')
    except Exception: input('Fault: ')
    """
  expect planned(script, "weight=heavy estimate=2 fault=none") == "heavy 2."
}

test "a handler whose class isn't known may catch anything" {
  start = "import os\nkind = ValueError if os.cpu_count() else KeyError\ntry: int(input('a'))\n"
  script =
    start + "except {each("kind", "(OSError, kind)")}: input('b')\nexcept Exception: input('c')"
  expect planned(script, "a=x b=1 c=2").starts_with("x, unknowable ")
}

test "parser.error is a failure" {
  script = """
    import argparse
    parser = argparse.ArgumentParser()
    if input('Wiped? ') not in ('y', 'n'): parser.error('answer y or n')
    input('Notes: ')
    """
  expect planned(script, "wiped=y notes=ok") == "y ok."
  expect planned(script, "wiped=maybe notes=ok") == "maybe, fails with SystemExit"
}

test "a parser ends the script just as sys.exit does, however it's made and wherever it's kept" {
  make = each(
    "argparse.ArgumentParser(prog='grade')",
    "optparse.OptionParser()",
    "argparse.ArgumentParser().add_subparsers().add_parser('grade')",
    "(lambda p: (p.add_argument('-v'), p)[1])(argparse.ArgumentParser())",
  )

  (end, ending) = each(
    ("p.error('bad')", ", fails with SystemExit"),
    ("die = p.error; die('bad')", ", fails with SystemExit"),
    ("dict(p=p)['p'].exit(3, 'bad')", ", fails with SystemExit"),
    ("p.exit(status=1)", ", fails with SystemExit"),
    ("p.exit()", "."),
    ("p.print_help()", " 2."),
    ("logging.getLogger(p.parse_args().log).error('bad')", " 2."),
  )

  start = "import argparse, logging, optparse, os\np = {make}\np.parse_args()\n"
  script = "{start}if input('a') == 'x': {end}\ninput('b')"
  expect planned(script, "a=1 b=2") == "1 2."
  expect planned(script, "a=x b=2") == "x{ending}"
}

test "the plan stops if something unknowable decides a parser's check" {
  check = each(
    "if not os.path.exists(r): p.error('bad')",
    "def f():\n  if os.path.exists(r): return\n  p.error('bad')\nf()",
    "kept = [p]; os.getcwd(kept)\nif r != 'y': kept[0].error('bad')",
  )

  script = "import argparse, os\np = argparse.ArgumentParser()\nr = input('a')\n{check}{each("", "\ninput('b')")}"
  expect planned(script, "a=1 b=2").starts_with("1, un")
}
