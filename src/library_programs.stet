// The calls that start another program, read the script's command line or end the script.
part of library

pub fn runs_program(name: Str) -> Bool {
  name is "subprocess.call" | "subprocess.check_call" | "subprocess.run"
}

// Whether a function gives its command to a shell, if it isn't told to by `shell=True`.
pub fn always_uses_shell(name: Str) -> Bool {
  name is "os.popen" | "os.system" | "subprocess.getoutput" | "subprocess.getstatusoutput"
}

pub fn may_start_shell(name: Str) -> Bool {
  always_uses_shell(name) or name.starts_with("subprocess.")
}

pub fn clears_screen(command: Str) -> Bool {
  command.split_text("||").all(choice => choice.trim() is "clear" | "cls" | "reset")
}

// What a command line's parser goes by, as if it were a part of the library.
pub const parser = "argparse.ArgumentParser()"

pub fn is_parser_exit(name: Str) -> Bool { name.strip_prefix(parser) is some(".error" | ".exit") }

// These three go by the last name.
pub fn makes_parser(name: Str) -> Bool { name is "ArgumentParser" | "OptionParser" | "add_parser" }
pub fn adds_option(name: Str) -> Bool { name == "add_argument" }
pub fn parses_options(name: Str) -> Bool { name == "parse_args" }

pub fn exits(name: Str) -> Bool {
  name is "exit" | "quit" | "sys.exit" | "SystemExit" or is_parser_exit(name)
}

pub fn is_failure_code(name: Str) -> Bool {
  name.starts_with("errno.E") or name.starts_with("os.EX_") and name != "os.EX_OK"
}
