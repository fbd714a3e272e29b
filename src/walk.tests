import ./syntax { Parser }

// The prompts and the unfollowable code that a walk meets. A ! marks what's unknowable.
fn met(source: Str) -> List<Text> { describe(map(Parser.parse(source, [])), "") }

fn describe(entries: [Entry], mark: Str) -> List<Text> {
  entries.flat_map(entry => match entry {
    :question(asking) => ["{mark}{asking.wording}"]
    :unfollowable(source) => ["lost: {source.text}"]
    :fork(Fork { origin: some(_), .. }) => describe(entry.children(), "!")
    else => describe(entry.children(), mark)
  })
}

expect met("if input('a') == 'y': input('b')\nelse: input('c')\ninput('d')") == ["a", "b", "c", "d"]
expect met("DEBUG = False\nif DEBUG: input('a')\ninput('b')") == ["b"]
expect met("s = input('a').strip()\ninput(f'Is \{s} wiped?')") == ["a", "Is … wiped?"]
expect met("import os\nif os.name == 'nt': input('a')") == ["!a"]
expect met("import os\nif os.name == 'nt' and False: input('a')") == []
expect met("import sys\nsys.exit()\ninput('a')") == []
expect met("ask = input\nask('a')") == ["a"]

test "other ways to read a reply aren't missed" {
  expect met("import sys\nsys.stdin.readline()") == ["lost: sys.stdin"]
  expect met("list(map(input, 'ab'))") == ["lost: map(input, 'ab')"]
  expect met("open(0).read()") == ["lost: open(0)"]
}

test "a list that the library may have changed is unknown" {
  expect met("import random\np = ['a', 'b']\nrandom.shuffle(p)\ninput(p[0])") == ["…"]
  expect met("import json\np = ['a', 'b']\njson.dumps(p)\ninput(p[0])") == ["a"]
  expect met("p = ['a']\nadd = p.insert\nadd(0, 'b')\ninput(p[0])") == ["…"]
}
