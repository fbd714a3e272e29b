import ./trial { planned, tree_of }

const helpers = """
  def confirm(what, yes='y', *, hint=' [y/n] '):
      return input(what + hint) == yes
  def check(part):
      if not confirm(f'Is the \{part} damaged?'): return
      input('Describe it: ')
  def main():
      check('screen')
      check(part='lid')
  if __name__ == '__main__': main()
  """

test "each call of a helper is a question of its own" {
  expect tree_of(helpers) == """
    ? is_the_screen_damaged  "Is the screen damaged? [y/n] "  (line 2)
    if confirm(f'Is the \{part} damaged?'):  (line 4, with part = 'screen')
      ? describe_it  "Describe it: "  (line 5)
    ? is_the_lid_damaged  "Is the lid damaged? [y/n] "  (line 2)
    if confirm(f'Is the \{part} damaged?'):  (line 4, with part = 'lid')
      ? describe_it_2  "Describe it: "  (line 5)
    """
  answers = "is_the_screen_damaged=n is_the_lid_damaged=y describe_it=none describe_it_2=bent"
  expect planned(helpers, answers) == "n y bent."
}

test "a reply can pick the function that's called" {
  script = """
    def ssd(): input('Wear: ')
    def hdd(): input('Noise: ')
    dict(s=ssd, h=hdd)[input('Kind: ')]()
    """
  expect planned(script, "kind=h wear=1 noise=2") == "h 2."
  expect planned(script, "kind=x") == "x, fails with KeyError"
}

test "variables are found in the right scope" {
  script = """
    x = 'global'
    def outer():
        x = 'outer'
        def inner():
            nonlocal x
            x += '!'
        def other():
            global x
            x = 'changed'
        inner(); other()
        return lambda: x
    if outer()() == 'outer!' and x == 'changed': input('a')
    """
  expect planned(script, "a=1") == "1."
}

test "a function that calls itself takes the next column each time" {
  script = """
    drives = []
    def add():
        drives.append(input('Size: '))
        if input('More? ') == 'y': add()
    def factorial(n): return 1 if n < 2 else n * factorial(n - 1)
    add()
    if factorial(len(drives)) == 2: input('Pair? ')
    """
  expect planned(script, "size=1 more=y size#2=2 more#2=n pair=y") == "1 y 2 n y."
  expect planned(script, "size=1 more=y") == "1 y, missing size#2"
}

test "a function that starts the script again takes the next column each time" {
  script = """
    grades = []
    def main(): grade()
    def grade():
        grades.append(input('Grade: '))
        if input('More? ') == 'y': main()
    main()
    """
  expect planned(script, "grade=A more=y grade#2=B more#2=n") == "A y B n."
}

test "a question that only a later call reaches is on the map" {
  script = "def f(p):\n  if p == 'b': input('c')\n  if input(p) == 'y': f('b')\nf('a')"
  expect planned(script, "a=y c#2=1 a#2=n") == "y 1 n."
}

test "a return that's unknowable stops the plan only inside its function" {
  script = "import os\ndef f():\n  if os.cpu_count(): return\n  "
  expect planned(script + "print()\nf()\ninput('a')", "a=1") == "1."
  expect planned(script + "input('a')\nf()", "a=1") == ", unknowable os.cpu_count()"
}

test "a function that isn't walked through can't ask or change anything unnoticed" {
  asks = "import atexit\ndef f(): g()\ndef g(): input('a')\n"
  expect planned(asks + "atexit.register(f)", "a=1") == ", unfollowable atexit.register(f)"
  expect planned("class A:\n  def f(self): input('a')\nA().f()", "a=1") == ", unfollowable A()"
  expect planned("def f(): yield input('a')\nf()", "a=1") == ", unfollowable f()"

  changes = "class A(dict):\n  def f(self):\n    global n\n    n = 1\n    p.clear()\na = A()\n"
  expect planned(changes + "n = 0\na.f()\nif n: input('a')", "a=1") == ", unknowable n"
  expect planned(changes + "p = [1]\na.f()\nif p: input('a')", "a=1") == ", unknowable p"
  expect planned(changes + "a.f()\ninput('a')", "a=1") == "1."
}

expect planned("def f(*a): input(*a)\nf('a')", "a=1") == "1."

test "a call that doesn't fit its function fails" {
  arguments = each("", "1, 2", "b=1", "1, a=1")
  expect planned("def f(a): pass\nf({arguments})", "") == ", fails with TypeError"
}
