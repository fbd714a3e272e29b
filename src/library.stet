// What's taken for granted about Python's library, and about any other that's declared silent. It
// all goes by names. This file says which calls ask or print, and each part covers one more
// subject.
import ./values { Kind, Value }

part library_methods
part library_programs
part library_reach
part library_results

pub type Role =
  | asks
  | prints
  | harmless      // It doesn't fail, keep its arguments or call them.
  | unfollowable  // It reads replies by some other way, or runs code that isn't in the source.
  | other

const printers: List<Text> = ["print", "sys.stdout.write", "sys.stderr.write"]

const harmless: List<Text> = [
  "logging.critical", "logging.debug", "logging.error", "logging.exception", "logging.info",
  "logging.warning", "object.__init__", "os.system", "platform.system", "signal.signal",
  "sys.stderr.flush", "sys.stdout.flush", "time.sleep", "traceback.print_exc",
]

// Each covers whatever is inside it, too.
const unfollowable: List<Text> = [
  "__builtins__", "__import__", "__main__", "breakpoint", "builtins", "cmd", "code", "curses",
  "eval", "exec", "fileinput", "getpass.getpass", "globals", "help", "importlib", "locals",
  "msvcrt", "os._exit", "os.abort", "os.dup2", "os.execl", "os.execlp", "os.execv", "os.execvp",
  "os.fdopen", "os.fork", "os.read", "pdb", "pty", "runpy", "sys.__stdin__", "sys.modules",
  "sys.stdin", "vars",
]

pub fn role(name: Str) -> Role {
  if name == "input" { return :asks }
  if printers.has(name) { return :prints }
  if harmless.has(name) { return :harmless }
  if is_within(name, unfollowable) { :unfollowable } else { :other }
}

// Such as "exists" for "os.path.exists".
pub fn last_name(name: Str) -> Str { name.cut_last('.').1 else name }

fn is_within(name: Str, outers: [Text]) -> Bool {
  outers.any(outer => {
    name.strip_prefix(outer) is some(rest) and (rest.is_empty() or rest.starts_with("."))
  })
}

expect role("sys.stdin.readline") == :unfollowable
expect role("codecs.open") == :other
