// Tells whether a program that the script starts waits for a line of its input.
import scan

const shells: List<Text> = ["bash", "cmd", "cmd.exe", "dash", "ksh", "sh", "zsh"]

// Each of these comes before a command's name.
const prefixes: List<Text> = [
  "!",
  "\{",
  "builtin",
  "command",
  "do",
  "elif",
  "else",
  "if",
  "then",
  "time",
  "until",
  "while",
]

// The commands of a line, each as its words, without their quotes.
type Commands { done: List<List<Text>> = [], words: List<Text> = [], word: Text = "" }

fn Commands.end_word(edit self) {
  if not @word.is_empty() { @words.push(replace(edit @word, "")) }
}

fn Commands.end_command(edit self) {
  @end_word()
  @done.push(replace(edit @words, []))
}

// What's between "$(" and the bracket that closes it.
fn substitution(edit rest: scan.Scanner) -> Text {
  var inner = "", depth = 1
  while rest.next() is some(c) {
    if c == '(' { depth += 1 }
    if c == ')' { depth -= 1 }
    if depth == 0 { break }
    inner.push_char(c)
  }

  inner
}

fn commands(line: Str) -> List<List<Text>> {
  var found = Commands {}, rest = scan.new(line), is_quoted = false
  while rest.next() is some(c) {
    match c {
      '\\' => if rest.next() is some(escaped) and escaped != '\n' { found.word.push_char(escaped) }
      '$' if rest.eat("(") => found.done.append(commands(substitution(edit rest)))
      '`' => {
        found.done.append(commands(rest.eat_until('`')))
        _ = rest.next()
      }
      '"' => is_quoted = not is_quoted
      _ if is_quoted => found.word.push_char(c)

      // On Windows, an apostrophe needn't have a partner.
      '\'' if line[rest.offset()..].has('\'') => {
        found.word.add(rest.eat_until('\''))
        _ = rest.next()
      }
      '#' if found.word.is_empty() => _ = rest.eat_until('\n')
      ';' | '&' | '|' | '(' | ')' | '\n' => found.end_command()
      ' ' | '\t' | '\r' => found.end_word()
      '<' | '>' => {
        if found.word.to_int() is none { found.end_word() }
        found.word.push_char(c)
      }
      else => found.word.push_char(c)
    }
  }

  found.end_command()
  found.done
}

// Whether a shell that's given this line has `read` or `pause` among its commands.
pub fn line_reads(line: Str) -> Bool {
  commands(line).any(words => {
    start = words.find_where(
      word => not prefixes.has(word)
        and not word.has('=')
        and not word.has('>')
        and not word.has('<')
    ) else return false
    name = words[start].trim_prefix("@")
    name == "read"
      or name.lower_ascii() == "pause"
      or name == "eval" and line_reads(words[start + 1..].join(" "))
      or program_reads(words[start..])
  })
}

// The same for a program and its arguments, as in ["sh", "-c", "read x"].
pub fn program_reads(words: [Text]) -> Bool {
  [path, ..] = words else return false
  flag = words.find_where(
    word => word is "/c" | "/C" or word.starts_with("-") and word.ends_with("c")
  ) else return false
  shells.has(path.cut_last('/').1 else path) and line_reads(words[flag + 1..].join(" "))
}

test "any line can be looked at" (line: Text) { _ = line_reads(line) }
