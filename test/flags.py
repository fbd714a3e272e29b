#!/usr/bin/env python3
"""Combines each two of the flags that Python's re has, in each way, and compares the plans with Python."""
import itertools
import re
import warnings

import comparing

warnings.simplefilter("ignore")

# One of those that are left out prints, and the other is undocumented.
FLAGS = [f"re.{name}" for name, flag in re.RegexFlag.__members__.items() if flag.name not in ("DEBUG", "TEMPLATE")]
MIXES = ["{} | {}", "{} | {} | re.I", "0 | {} | {}", "{} & {}", "{} ^ {}", "{} + 0 | {}", "(re.S | {}) & ~{}", "re.RegexFlag({} | {})"]

# Each of these patterns only matches the text with one of the flags.
PRELUDE = r"""import re
def matches(flags):
    try: return [bool(re.compile(each, flags).search('a\né')) for each in ['A', '^é', 'a.é', ' a', r'\W$']]
    except ValueError: return None
case = int(input('case'))
"""

pairs = itertools.combinations_with_replacement(FLAGS, 2)
cases = [mix.format(*pair) for pair, mix in zip(pairs, itertools.cycle(MIXES))]
cases += [f"{first} | {second}" for first, second in itertools.combinations([each for each in FLAGS if len(each) == 4], 2)]
cases += ["re.RegexFlag.IGNORECASE | re.RegexFlag.M", "[re.I | re.X][0]"]

# The first reply picks the case, and the second is only asked for if the matches are Python's.
script, variables = PRELUDE, {"input": lambda _: 0}
exec(PRELUDE, variables)
for at, case in enumerate(cases):
    script += f"if case == {at} and matches({case}) == {eval(f'matches({case})', variables)}: agrees = True\n"

comparing.expect_agreement(script, cases)
