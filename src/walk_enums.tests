import ./trial { planned }

test "an enum is followed into conditions, retries and loops" {
  start = "from enum import Enum\nclass Part(Enum):\n  LID = 'lid'\n  FAN = 'fan'\n"
  retry = "while True:\n  try: p = Part(input('a'))\n  except ValueError: print('Bad')\n  else: break\nif p is Part.LID: input('b')"
  expect planned(start + retry, "a=lid b=2") == "lid 2."
  expect planned(start + retry, "a=fan b=2") == "fan."
  expect planned(start + retry, "a=pen a#2=lid b=2") == "pen, asked again"

  items = "ps = list(Part)\nif input('a') == 'n': ps.remove(Part.LID)\nfor p in ps: input(p.value)"
  expect planned(start + items, "a=n lid=L fan=F") == "n F."
}

test "the plan stops if an enum's lookup depends on something that isn't followed" {
  lookup = each("E(os.path.basename(r))", "E[r + os.getcwd()]")
  script = "import enum, os\nclass E(enum.Enum): A = 'a'\nE(os.name)\nr = input('a')\n{lookup}"
  expect planned(script, "a=1") == "1, unfollowable {lookup}"
}
