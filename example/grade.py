#!/usr/bin/env python3
"""Grades one laptop, and adds it to the day's log."""
import csv
import os
import re
import sys

PARTS = ["screen", "keyboard"]


def ask_yes_no(question):
    while True:
        reply = input(question + " [y/n] ").strip().lower()
        if reply in ("y", "yes", "n", "no"):
            return reply.startswith("y")
        print("Please answer y or n.")


def ask_number(prompt, low, high):
    while True:
        try:
            number = int(input(prompt))
        except ValueError:
            print("That isn't a number.")
            continue
        if low <= number <= high:
            return number


def grade(serial):
    if not ask_yes_no("Does it power on?"):
        return "scrap"

    faults = []
    for part in PARTS:
        if ask_yes_no(f"Is the {part} damaged?"):
            faults.append(input("Describe the %s damage: " % part))

    for drive in range(ask_number("How many drives? ", 0, 4)):
        if not ask_yes_no(f"Is drive {drive + 1} wiped?"):
            if os.path.exists("/usr/bin/nwipe"):
                input(f"Wipe {serial} now? ")
            return "hold"
    return "B" if faults else "A"


def main():
    serial = input("Serial number: ")
    while not re.fullmatch(r"LT\d{4}", serial):
        serial = input("That should be like LT0042. Try again: ")

    result = grade(serial)
    with open("grades.csv", "a", newline="") as log:
        csv.writer(log).writerow([serial, result])
    print("Grade:", result)


if __name__ == "__main__":
    try:
        main()
    except KeyboardInterrupt:
        sys.exit(1)
