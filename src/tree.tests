import ./trial { tree_of }

test "each question is under the conditions that lead to it" {
  script = """
    import os, sys
    if input('Powers on? [y/n] ') != 'y':
        sys.exit()
    kind = input('Kind: ')
    if kind == 'ssd': input('Notes: ')
    elif kind == 'hdd': input('Notes: ')
    elif kind == 'none': print('no drive')
    else: sys.exit('Bad kind')
    if os.path.exists('/dev/sr0'):
        print('Is the tray empty?')
        input('> ')
    input()
    """
  expect tree_of(script) == """
    ? powers_on  "Powers on? [y/n] "  (line 2)
    if input('Powers on? [y/n] ') == 'y':  (line 2)
      ? kind  "Kind: "  (line 4)
      if kind == 'ssd':  (line 5)
        ? notes  "Notes: "  (line 5)
      else if kind == 'hdd':  (line 6)
        ? notes_2  "Notes: "  (line 6)
      else if kind != 'none':  (line 7)
        the script fails
      if os.path.exists('/dev/sr0'):  (line 9)  [unknowable: os.path.exists('/dev/sr0'), line 9]
        ? is_the_tray_empty  "> "  (line 11)
      ? line_12  ""  (line 12)
    """
}

test "one tree may have a retry, a counted loop and an unknowable condition" {
  script = """
    import os
    while True:
        grade = input("Grade [A/B]: ")
        if grade in ("A", "B"):
            break
        print("Give A or B")
    for drive in range(int(input("Drives: "))):
        input("Size (GB): ")
    if os.path.exists("BAT0"):
        print("Is the battery swollen?")
        input("> ")
    """
  expect tree_of(script) == """
    ? grade  "Grade [A/B]: "  (line 3)
      until a reply is accepted:  (line 2)
        if grade in ('A', 'B'):  (line 4)
          accept the reply
    ? drives  "Drives: "  (line 7)
    for drive in range(int(input('Drives: '))):  (line 7)
      ? size#N  "Size (GB): "  (line 8)
    if os.path.exists('BAT0'):  (line 9)  [unknowable: os.path.exists('BAT0'), line 9]
      ? is_the_battery_swollen  "> "  (line 11)
    """
}

expect tree_of("print('hello')") == "no questions"
expect tree_of("import helpers") == "can't follow import helpers  (line 1)"
