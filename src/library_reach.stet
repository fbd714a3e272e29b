// What a call may do besides giving its result: to the world outside the script, and to its
// arguments.
part of library

// How far a call that isn't followed may reach.
pub type Reach =
  | arguments  // It only makes something of what it's given, for all that's known.
  | path       // The same, but its result's methods use a file.
  | outside    // It runs a program, uses a file or a connection, logs or keeps something.
  | script     // It may run the script's own code.

// Each covers whatever is inside it, apart from what's `inside` after all.
const outside: List<Text> = [
  "asyncio", "atexit", "bz2.BZ2File", "concurrent", "ctypes", "dbm", "delattr", "fcntl",
  "filecmp", "ftplib", "glob", "grp", "gzip.GzipFile", "http.client", "imaplib", "io.FileIO",
  "linecache", "logging", "lzma.LZMAFile", "mailbox", "mmap", "multiprocessing", "next",
  "operator.delitem", "operator.setitem", "os", "pathlib", "pwd", "setattr", "shelve", "shutil",
  "smtplib", "socket", "sqlite3", "subprocess", "syslog", "tarfile", "tempfile", "termios",
  "threading", "urllib.request", "warnings", "webbrowser", "winreg", "xml.dom.minidom.parse",
  "xml.etree.ElementTree.parse", "xmlrpc", "zipfile",
]

const inside: List<Text> = [
  "os.cpu_count", "os.environ.get", "os.get_terminal_size", "os.getcwd", "os.getenv", "os.getlogin",
  "os.path.abspath", "os.path.basename", "os.path.dirname", "os.path.expanduser", "os.path.join",
  "os.path.normpath", "os.path.relpath", "os.path.split", "os.path.splitext", "os.strerror",
  "shutil.get_terminal_size", "socket.gethostname",
]

// Whether a function or a method of any library says by its name that it reaches outside.
fn sounds_outside(name: Str) -> Bool {
  name.split('_').any(word => {
    word is "call" | "connect" | "dump" | "execute" | "file" | "load" | "log" | "open" | "put"
      | "read" | "readline" | "readlines" | "run" | "save" | "send" | "write" | "writerow"
      | "writerows"
  })
}

pub fn reach(function: Str) -> Reach {
  if function is "pathlib.Path" | "pathlib.PurePath" { return :path }
  is_outside = is_within(function, outside) and not inside.has(function)
    or changes_argument(function)
    or sounds_outside(last_name(function))
  if is_outside { :outside } else { :arguments }
}

// `owner` is the reach of the call that made the method's owner. What a file or a program gave may
// be just a text or a table.
pub fn method_reach(owner: Reach, name: Str) -> Reach {
  is_data = is_for_data(name) or name == "replace" and owner is not :path
  match owner {
    :script => :script
    :outside | :path if not is_data => :outside
    else => if name != "__call__" and sounds_outside(name) { :outside } else { :arguments }
  }
}

// Whether a function or method of this name leaves its arguments as they are.
pub fn only_reads(name: Str) -> Bool {
  name is "asdict" | "astuple" | "deepcopy" | "dump" | "dumps" | "pprint" | "write" | "writerow"
    | "writerows" | "critical" | "debug" | "error" | "exception" | "info" | "warning"
}

// Whether a function can change its first argument.
pub fn changes_argument(name: Str) -> Bool {
  name is "bisect.insort" | "heapq.heapify" | "heapq.heappop" | "heapq.heappush" | "random.shuffle"
}
