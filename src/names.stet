// The names that tie a column of the table to a question of the script.
import unicode

fn without_brackets(text: Str) -> Text {
  var outside = "", depth = 0
  for c in text.chars {
    if c is '(' | '[' { depth += 1 }
    outside.push_char(if depth == 0 { c } else { ' ' })
    if c is ')' | ']' and depth > 0 { depth -= 1 }
  }

  outside
}

fn word_list(text: Str) -> List<Text> {
  lower = unicode.lower(unicode.nfc(text))
  parts = unicode.split_where(lower, c => not unicode.is_letter(c) and not unicode.is_digit(c))
  parts.filter(word => not word.is_empty()).map(word => copy word)
}

// All of a prompt's words, including its hints.
pub fn words(wording: Str) -> Set<Text> { Set.of(word_list(wording)) }

// Hints in brackets, such as [y/n], are left out unless there's nothing else.
pub fn from_wording(wording: Str) -> Text {
  name = word_list(without_brackets(wording)).join("_")
  if name.is_empty() { word_list(wording).join("_") } else { name }
}

// The column for a question that's asked inside loops. `rounds` counts from 1, outermost loop
// first. Trailing first rounds are left out, so a question that's asked once needs no number.
pub fn column(name: Str, rounds: [Int]) -> Text {
  last_later_round = rounds.find_last_where(round => round != 1) else return name
  "{name}#{rounds[..last_later_round + 1].map(round => "{round}").join("#")}"
}

expect from_wording("Does it power on? [y/n] ") == "does_it_power_on"
expect from_wording("\nGröße (GB): ") == "größe"
expect from_wording("[y/n] ") == "y_n"
expect from_wording("> ") == ""
expect column("size", [1, 1]) == "size"
expect column("size", [2, 1]) == "size#2"
expect column("size", [1, 3]) == "size#1#3"
