// What's taken for granted about the parts of Python's library that reach outside the script.
import ./values { Kind, Value }

part library_methods

pub type Role =
  | asks
  | prints
  | harmless      // It doesn't fail, keep its arguments or call them.
  | unfollowable  // It reads replies by some other way, or runs code that isn't in the source.
  | other

const printers: List<Text> = ["print", "sys.stdout.write", "sys.stderr.write"]

const harmless: List<Text> = [
  "logging.critical", "logging.debug", "logging.error", "logging.exception", "logging.info",
  "logging.warning", "object.__init__", "os.system", "platform.system", "signal.signal",
  "sys.stderr.flush", "sys.stdout.flush", "time.sleep", "traceback.print_exc",
]

// Each covers whatever is inside it, too.
const unfollowable: List<Text> = [
  "__builtins__", "__import__", "__main__", "breakpoint", "builtins", "cmd", "code", "curses",
  "eval", "exec", "fileinput", "getpass.getpass", "globals", "help", "importlib", "locals",
  "msvcrt", "os._exit", "os.abort", "os.dup2", "os.execl", "os.execlp", "os.execv", "os.execvp",
  "os.fdopen", "os.fork", "os.read", "pdb", "pty", "runpy", "sys.__stdin__", "sys.modules",
  "sys.stdin", "vars",
]

pub fn role(name: Str) -> Role {
  if name == "input" { return :asks }
  if printers.has(name) { return :prints }
  if harmless.has(name) { return :harmless }
  if is_within(name, unfollowable) { :unfollowable } else { :other }
}

fn is_within(name: Str, outers: [Text]) -> Bool {
  outers.any(outer => {
    name.strip_prefix(outer) is some(rest) and (rest.is_empty() or rest.starts_with("."))
  })
}

// How far a call that isn't followed may reach.
pub type Reach =
  | arguments  // It only makes something of what it's given, for all that's known.
  | path       // The same, but its result's methods use a file.
  | outside    // It runs a program, uses a file or a connection, logs or keeps something.
  | script     // It may run the script's own code.

// Each covers whatever is inside it, apart from what's `inside` after all.
const outside: List<Text> = [
  "asyncio", "atexit", "bz2.BZ2File", "concurrent", "ctypes", "dbm", "delattr", "fcntl",
  "filecmp", "ftplib", "glob", "grp", "gzip.GzipFile", "http.client", "imaplib", "io.FileIO",
  "linecache", "logging", "lzma.LZMAFile", "mailbox", "mmap", "multiprocessing", "next",
  "operator.delitem", "operator.setitem", "os", "pathlib", "pwd", "setattr", "shelve", "shutil",
  "smtplib", "socket", "sqlite3", "subprocess", "syslog", "tarfile", "tempfile", "termios",
  "threading", "urllib.request", "warnings", "webbrowser", "winreg", "xml.dom.minidom.parse",
  "xml.etree.ElementTree.parse", "xmlrpc", "zipfile",
]

const inside: List<Text> = [
  "os.cpu_count", "os.environ.get", "os.get_terminal_size", "os.getcwd", "os.getenv", "os.getlogin",
  "os.path.abspath", "os.path.basename", "os.path.dirname", "os.path.expanduser", "os.path.join",
  "os.path.normpath", "os.path.relpath", "os.path.split", "os.path.splitext", "os.strerror",
  "shutil.get_terminal_size", "socket.gethostname",
]

// Whether a function or a method of any library says by its name that it reaches outside.
fn sounds_outside(name: Str) -> Bool {
  name.split('_').any(word => {
    word is "call" | "connect" | "dump" | "execute" | "file" | "load" | "log" | "open" | "put"
      | "read" | "readline" | "readlines" | "run" | "save" | "send" | "write" | "writerow"
      | "writerows"
  })
}

pub fn reach(function: Str) -> Reach {
  if function is "pathlib.Path" | "pathlib.PurePath" { return :path }
  is_outside = is_within(function, outside) and not inside.has(function)
    or changes_argument(function)
    or sounds_outside(function.cut_last('.').1 else function)
  if is_outside { :outside } else { :arguments }
}

// `owner` is the reach of the call that made the method's owner. What a file or a program gave may
// be just a text or a table.
pub fn method_reach(owner: Reach, name: Str) -> Reach {
  is_data = is_for_data(name) or name == "replace" and owner is not :path
  match owner {
    :script => :script
    :outside | :path if not is_data => :outside
    else => if name != "__call__" and sounds_outside(name) { :outside } else { :arguments }
  }
}

pub fn runs_program(name: Str) -> Bool {
  name is "subprocess.call" | "subprocess.check_call" | "subprocess.run"
}

// Whether a function gives its command to a shell, if it isn't told to by `shell=True`.
pub fn always_uses_shell(name: Str) -> Bool {
  name is "os.popen" | "os.system" | "subprocess.getoutput" | "subprocess.getstatusoutput"
}

pub fn clears_screen(command: Str) -> Bool {
  command.split_text("||").all(choice => choice.trim() is "clear" | "cls" | "reset")
}

// What a command line's parser goes by, as if it were a part of the library.
pub const parser = "argparse.ArgumentParser()"

pub fn makes_parser(last_name: Str) -> Bool {
  last_name is "ArgumentParser" | "OptionParser" | "add_parser"
}

pub fn is_parser_exit(name: Str) -> Bool { name.strip_prefix(parser) is some(".error" | ".exit") }

pub fn exits(name: Str) -> Bool {
  name is "exit" | "quit" | "sys.exit" | "SystemExit" or is_parser_exit(name)
}

pub fn is_failure_code(name: Str) -> Bool {
  name.starts_with("errno.E") or name.starts_with("os.EX_") and name != "os.EX_OK"
}

// Whether a function or method of this name leaves its arguments as they are.
pub fn only_reads(name: Str) -> Bool {
  name is "asdict" | "astuple" | "deepcopy" | "dump" | "dumps" | "pprint" | "write" | "writerow"
    | "writerows" | "critical" | "debug" | "error" | "exception" | "info" | "warning"
}

// Whether only a plan works out this function. To the map it's unknowable, so no column's name
// comes from it.
pub fn is_left_to_plan(name: Str) -> Bool {
  name is "collections.defaultdict" | "collections.namedtuple" | "operator.attrgetter"
    | "operator.itemgetter" | "shlex.split" | "typing.NamedTuple"
}

pub fn copies(name: Str) -> Bool { name is "copy" | "deepcopy" | "replace" }

// Whether a function turns a text into something else, and fails if it can't.
pub fn converts(name: Str) -> Bool {
  name is "datetime.date.fromisoformat" | "datetime.datetime.strptime" | "decimal.Decimal" | "float"
      | "int" | "ast.literal_eval" | "bytes.fromhex" | "datetime.datetime.fromisoformat"
      | "fractions.Fraction" | "json.loads" | "time.strptime" | "uuid.UUID"
    or name.starts_with("ipaddress.")
}

// Whether a function of this last name gives a number or a Bool. The later ones are the module
// operator's, apart from `sub`, which is far likelier to be re's.
pub fn gives_number(name: Str) -> Bool {
  name is "abs" | "bool" | "Decimal" | "float" | "int" | "len" | "round" | "sum" | "eq" | "floordiv"
    | "ge" | "gt" | "le" | "lt" | "ne" | "neg" | "not_" | "pow" | "truediv" | "truth"
}

const path_classes: List<Text> = [
  "pathlib.Path", "pathlib.PosixPath", "pathlib.PurePath", "pathlib.PurePosixPath",
  "pathlib.PureWindowsPath", "pathlib.WindowsPath",
]

pub fn kind_of_call(function: Str) -> Kind {
  (owner, last) = function.cut_last('.')
  if owner == "operator" { return :unseen }
  if path_classes.has(if last is some("cwd" | "home") { owner } else { function }) { return :path }

  is_text = function is "chr" | "hex" | "json.dumps" | "os.fspath" | "re.escape" | "repr" | "str"
      | "string.capwords" | "textwrap.shorten" | "unicodedata.normalize"
    or owner == "os.path"
      and last is some("abspath" | "basename" | "dirname" | "expanduser" | "normpath" | "relpath")
    or last is some("quote" | "quote_plus" | "unquote")
    or method(last else function).gives is :text
  if is_text { return :text }

  is_number = gives_number(last else function)
    or owner is "math" | "statistics"
    or function is "os.cpu_count" | "os.path.getsize" | "random.randint" | "random.random"
      | "time.time"
  if is_number { :other } else { :unseen }
}

// Whether a library's function or class of this name has its arguments' keys in its result, and its
// keywords as more of them.
pub fn keeps_keys(name: Str) -> Bool {
  name is "ChainMap" | "Namespace" | "SimpleNamespace" | "copy" | "deepcopy" | "defaultdict"
}

// Whether a function or a method of this name gives parts of a text, which may be too few.
pub fn splits(name: Str) -> Bool {
  splits_text(name) or name is "findall" | "fullmatch" | "match" | "search"
}

pub fn is_separator(name: Str) -> Bool {
  name is "os.extsep" | "os.linesep" | "os.path.sep" | "os.pathsep" | "os.sep"
}

// Whether the code that made a dict, such as `defaultdict(list)`, gave it a value for any key.
pub fn has_every_key(code: Str) -> Bool {
  code.contains("defaultdict(") or code.contains("Counter(")
}

// Whether a function can change its first argument.
pub fn changes_argument(name: Str) -> Bool {
  name is "bisect.insort" | "heapq.heapify" | "heapq.heappop" | "heapq.heappush" | "random.shuffle"
}

expect role("sys.stdin.readline") == :unfollowable
expect role("codecs.open") == :other
