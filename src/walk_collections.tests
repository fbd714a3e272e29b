import ./trial { planned }

test "a named tuple or a defaultdict hides no question, and renames no column" {
  start = "import collections as c\nP = c.namedtuple('P', 'name run')\n"
  asks = each("P('lid', lambda: input('a')).run()", "c.defaultdict(lambda: input('a'))[0]")
  expect planned(start + asks, "a=1").starts_with(", unfollowable ")

  parts = start + "for p in [P('lid', 1), P('fan', 2)]: input(f'Is the \{p.name} ok')"
  expect planned(parts, "is_the_ok=y is_the_ok_2=n") == "y n."
}

test "a round that drops a named tuple is asking again" {
  script = "import collections\nD, ds = collections.namedtuple('D', 'a b'), []\nwhile not ds:\n  d = D(input('a'), input('b'))\n  if d.a.isdigit(): ds.append(d)\n  else: print('Bad')"
  expect planned(script, "a=1 b=2") == "1 2."
  expect planned(script, "a=x b=2 a#2=1 b#2=2") == "x 2, asked again"
}
