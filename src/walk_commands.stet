// The command lines that the script gives to other programs.
part of walk

// Whether a call starts a shell that reads a line. At its first question Python reads ahead, so
// after that there's nothing left for a shell to take.
fn Walker.takes_reply(self, name: Str, call: Operation) -> Bool {
  if @world.has_asked or not library.may_start_shell(name) { return false }

  command = call.keyword("args")
    else call.keyword("command")
    else call.keyword("cmd")
    else call.operands.get(1)
    else return false
  uses_shell =
    library.always_uses_shell(name) or call.keyword("shell") is some(flag) and flag != :bool(false)
  choices(command).any(choice => {
    words = @command_words(choice)
    uses_shell
        and words.first() is some(line)
        and wordings(line).any(each => shell.line_reads(each))
      or shell.program_reads(words.map(word => wordings(word).join("\n")))
  })
}

// A command is either one line or a list of words.
fn Walker.command_words(self, command: Value) -> List<Value> {
  if command is :object(_) | :tuple(_) { @world.memory.possible_parts(command) } else { [command] }
}

// What's known of each text that a value may be.
fn wordings(value: Value) -> List<Text> {
  (value.options() else []).filter_map(option => match option {
    :text(text) | :unknown(Unknown { wording: some(text), .. }) => copy text
    else => none
  })
}

// Whether a program's command line only clears the screen.
fn Walker.clears_screen(self, arguments: [Value]) -> Bool {
  command = arguments.first() else return false
  choices(command).all(choice => {
    @command_words(choice) is [line]
      and choices(line).all(each => each is :text(text) and library.clears_screen(text))
  })
}

// Unlike any other program, this leaves nothing to show for a round of a loop.
fn Walker.clear_screen(edit self, arguments: [Value], source: Source) -> Value {
  @release(arguments[1..], source)
  @may_fail(any_error, source, source)
  :unknown(Unknown { origin: source })
}
