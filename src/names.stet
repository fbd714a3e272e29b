// The names that tie a column of the table to a question of the script.
import unicode

fn without_brackets(text: Str) -> Text {
  var outside = "", depth = 0
  for c in text.chars {
    if c is '(' | '[' { depth += 1 }
    outside.push_char(if depth == 0 { c } else { ' ' })
    if c is ')' | ']' and depth > 0 { depth -= 1 }
  }

  outside
}

fn joined_words(text: Str) -> Text {
  words = unicode.split_where(text, c => not unicode.is_letter(c) and not unicode.is_digit(c))
  words.filter(word => not word.is_empty()).join("_")
}

// Hints in brackets, such as [y/n], are left out unless there's nothing else.
pub fn from_wording(wording: Str) -> Text {
  lower = unicode.lower(unicode.nfc(wording))
  name = joined_words(without_brackets(lower))
  if name.is_empty() { joined_words(lower) } else { name }
}

// The column for a question that's asked inside loops. `rounds` counts from 1, outermost loop
// first. Trailing first rounds are left out, so a question that's asked once needs no number.
pub fn column(name: Str, rounds: [Int]) -> Text {
  last_later_round = rounds.find_last_where(round => round != 1) else return name
  "{name}#{rounds[..last_later_round + 1].map(round => "{round}").join("#")}"
}

// A heading may be the column's name, or the prompt as the script shows it.
pub fn from_heading(heading: Str) -> Text {
  var wording = heading.trim(), rounds = List<Int>()
  while wording.cut_last('#') is (before, some(digits)) and digits.to_int() is some(round) {
    rounds.insert(0, round)
    wording = before
  }

  column(from_wording(wording), rounds)
}

expect from_wording("Does it power on? [y/n] ") == "does_it_power_on"
expect from_wording("\nGröße (GB): ") == "größe"
expect from_wording("[y/n] ") == "y_n"
expect from_wording("> ") == ""
expect column("size", [1, 1]) == "size"
expect column("size", [2, 1]) == "size#2"
expect column("size", [1, 3]) == "size#1#3"
expect from_heading(" Drive size (GB)#2 ") == "drive_size#2"
expect from_heading("size#1") == "size"
expect from_heading("Serial #") == "serial"

test "a column's own name is a heading for it" (wording: Text, rounds: List<u8>) {
  name = column(from_wording(wording), rounds.map(round => Int(round) + 1))
  expect from_heading(name) == name
}
