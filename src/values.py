"""Applies one of Python's own operations to plain data, so that its result is exactly Python's."""
import ast
import builtins
import collections
import contextlib
import datetime
import decimal
import enum
import math
import operator
import re
import shlex
import string
import sys
import types
import warnings

from stet import Action, Computed, Object, Operation, Raised, Value

warnings.simplefilter("ignore")

MAX_SIZE = 100_000  # Anything larger counts as unknown, so that a script can't fill the memory.
MAX_DEPTH = 16
GAP = "…"


class Unknowable(BaseException):
    """The result depends on something that isn't known."""


def refuse(*_):
    raise Unknowable


class Placeholder:
    """Stands for a value that Python isn't given. It can be moved about, but not looked at."""

    def __init__(self, value, wording=None):
        # A template such as {0.value} can read any attribute, so these have names that no script's has.
        self.stet_value, self.stet_wording = value, wording or GAP

    __eq__ = __bool__ = __hash__ = __str__ = __repr__ = __format__ = __getattr__ = refuse
    __class__ = property(lambda self: self)  # This can't refuse, since isinstance() reads it.


class PlainInstance(Placeholder):
    """An instance of one of the script's classes, which is true and is equal only to itself."""

    def __eq__(self, other):
        if type(other) is Placeholder:
            raise Unknowable
        return type(other) is PlainInstance and self.stet_value == other.stet_value

    def __hash__(self):
        return self.stet_value._0.fields

    def __bool__(self):
        return True


class Factory(Placeholder):
    """A defaultdict's, which a walk calls itself."""

    __call__ = refuse


class Unordered(set):
    """A set's order differs from run to run, so whatever depends on it is unknown."""

    __iter__ = __repr__ = pop = refuse


class AttributeGetter:
    """Stands for an operator.attrgetter, which a walk applies itself, since it could read what's hidden."""

    def __init__(self, *names):
        if not names or not all(type(name) is str for name in names):
            raise Unknowable

    __call__ = __repr__ = refuse


def members(prefix, owner, names):
    return {prefix + name: getattr(owner, name) for name in names}


def public(owner):
    return [name for name in dir(owner) if not name.startswith("_")]


def is_exception_class(thing):
    return isinstance(thing, type) and issubclass(thing, BaseException)


def shell_words(s, *more, **options):
    return refuse() if s is None else shlex.split(s, *more, **options)  # With None, it would read standard input.


FLAGS = "A ASCII I IGNORECASE L LOCALE M MULTILINE NOFLAG S DOTALL U UNICODE X VERBOSE".split()

# All that may be called. None of it reads or changes anything but its arguments.
PURE = {
    **members("", builtins, """abs all any bool chr dict divmod enumerate filter float format hex int
        isinstance issubclass len list map max min ord range repr reversed round set sorted str sum tuple
        zip""".split()),
    **{name: thing for name, thing in vars(builtins).items() if is_exception_class(thing)},
    **members("str.", str, public(str)),
    **members("math.", math, "ceil fabs floor inf isclose isfinite isinf isnan log pi sqrt trunc".split()),
    **members("re.", re, FLAGS + "RegexFlag compile error escape findall fullmatch match search split sub".split()),
    **members("re.RegexFlag.", re, FLAGS),
    **members("string.", string, """ascii_letters ascii_lowercase ascii_uppercase capwords digits
        hexdigits punctuation whitespace""".split()),
    **members("decimal.", decimal, ["Decimal", "InvalidOperation"]),
    **members("datetime.", datetime, ["date", "datetime", "timedelta"]),
    **members("enum.", enum, "auto Enum Flag IntEnum IntFlag StrEnum".split()),
    "datetime.datetime.strptime": datetime.datetime.strptime,
    "datetime.date.fromisoformat": datetime.date.fromisoformat,
    "collections.OrderedDict": dict,  # Older scripts use it for what a dict now does. The rest is unknowable.
    "collections.defaultdict": collections.defaultdict,
    "collections.namedtuple": collections.namedtuple,
    "typing.NamedTuple": lambda name, fields=None, **_: collections.namedtuple(name, dict(fields or refuse())),
    "shlex.split": shell_words,
    "operator.attrgetter": AttributeGetter,
    "operator.itemgetter": operator.itemgetter,
    "exit": sys.exit,
    "quit": sys.exit,
    "sys.exit": sys.exit,
}
CLASS_ALIASES = {"os.error": "OSError", "select.error": "OSError", "socket.error": "OSError", "socket.timeout": "TimeoutError"}
IGNORES_ORDER = (all, any, max, min, sorted, sum)
READS_THE_CLOCK = {"astimezone", "fromtimestamp", "now", "timestamp", "today", "utcnow"}

ITERATORS = (enumerate, filter, map, zip, type(iter(())))
VIEWS = (type({}.keys()), type({}.values()), type({}.items()))
IMMUTABLE = (range, slice, re.Match, re.Pattern, decimal.Decimal, datetime.date, datetime.timedelta, enum.auto,
             AttributeGetter, operator.itemgetter)
ENUM_ATTRIBUTES = {"__members__", "__name__", "_member_map_", "_member_names_", "_name_", "_value_", "_value2member_map_"}
TUPLE_ATTRIBUTES = {"__name__", "_asdict", "_fields", "_make", "_replace"}
CLASSES = {}  # by their operations, since a member is only equal to one of the very same class


def is_builtin_error(thing):
    """The script's own error classes are made afresh each time, so they can't be compared."""
    return is_exception_class(thing) and thing.__module__ == "builtins"


def is_same(left, right):
    """Whether two equal numbers or texts are one object is up to the interpreter."""
    sides = (left, right)
    if all(type(side) is PlainInstance for side in sides):
        return left == right
    own = (Value.closure, Value.class_, Value.instance)
    if any(isinstance(side, Placeholder) and not isinstance(side.stet_value, own) for side in sides):
        raise Unknowable
    kinds = (type(None), bool, list, dict, set, enum.Enum, enum.EnumType)
    if not any(isinstance(side, kinds) or is_builtin_error(side) for side in sides):
        raise Unknowable
    return left is right


def format_field(value, conversion, spec):
    return format({"": lambda same: same, "s": str, "r": repr, "a": ascii}[conversion](value), spec)


def unpack(items, count):
    items = tuple(items)
    if len(items) != count:
        raise ValueError(f"expected {count} values to unpack, got {len(items)}")
    return items


def good_items(iterable):
    """The items before the first bad one, as in map(int, ["1", "x"])."""
    items = []
    with contextlib.suppress(ValueError, ArithmeticError):
        for item in iterable:
            items.append(item)
    return tuple(items)


def positions(name, keys, is_reversed):
    """Where the items that have these keys are, in the order that the function of this name gives them."""
    if name in ("max", "min"):
        return (PURE[name](range(len(keys)), key=keys.__getitem__),)
    return tuple(sorted(range(len(keys)), key=keys.__getitem__, reverse=is_reversed))


def throw(error):
    raise error


def exception_class(name, _methods, *bases):
    """The methods are only an operand so that a walk can find them when the error is raised."""
    return type(name, bases, {"__module__": "__main__", "__init__": lambda *_, **__: None})


def enum_class(name, bases, methods, names, values):
    """The script's own methods aren't here, so whatever would call one is unknowable."""
    if not all(each in PURE for each in bases):
        raise Unknowable
    kinds = tuple(PURE[each] for each in bases)
    body = enum.EnumType.__prepare__(name, kinds)
    for key, value in zip(names, values):
        body[key] = value
    made = enum.EnumType(name, kinds, body)
    return with_methods(made, methods)


def with_methods(made, methods):
    for each in methods:
        setattr(made, each, refuse if each.startswith("_") else property(refuse))
    return made


def is_tuple_class(thing):
    return type(thing) is type and issubclass(thing, tuple) and thing is not tuple


def named_tuple(name, fields, defaults):
    if not all(type(each) in (type(None), bool, int, float, str, bytes) or each == () for each in defaults):
        raise Unknowable  # The class outlasts the workspace.
    return collections.namedtuple(name, fields, defaults=defaults, rename=True)


def tuple_subclass(name, base, methods):
    """Its instances may have been given attributes."""
    return with_methods(type(name, (base,), {"__getattr__": refuse}), methods)


CLASS_MAKERS = {"enum": enum_class, "named_tuple": named_tuple, "tuple_subclass": tuple_subclass}


def member(owner, name):
    is_enum = isinstance(owner, (enum.Enum, enum.EnumType))
    is_tuple = is_tuple_class(owner) or is_tuple_class(type(owner))
    if is_tuple and name in owner._fields:
        return getattr(owner, name)
    is_hidden = name.startswith("_") and not (is_enum and name in ENUM_ATTRIBUTES or is_tuple and name in TUPLE_ATTRIBUTES)
    if isinstance(owner, Placeholder) or is_hidden or name in READS_THE_CLOCK or name == "move_to_end":
        raise Unknowable
    found = getattr(owner, name)
    return found.copy() if is_enum and isinstance(found, (list, dict, types.MappingProxyType)) else found


def member_or(owner, name, *default):
    try:
        return member(owner, name)
    except AttributeError:
        if not default:
            raise
        return default[0]


def class_name(kind):
    return kind.__name__ if kind.__module__ == "builtins" else f"{kind.__module__}.{kind.__name__}"


def class_names(classes):
    """A library's class goes by the name that it's imported by. Any other that isn't known has an empty name."""
    if isinstance(classes, tuple):
        return tuple(name for each in classes for name in class_names(each))
    if isinstance(classes, Placeholder) and isinstance(classes.stet_value, Value.named):
        name = classes.stet_value._0
        return (CLASS_ALIASES.get(name, name),)
    return (class_name(classes) if is_exception_class(classes) else "",)


OPERATORS = {
    **members("", operator, """add sub mul truediv floordiv mod pow lshift rshift and_ or_ xor iadd isub
        imul itruediv ifloordiv imod ipow ilshift irshift iand ior ixor neg pos invert not_ truth eq ne
        lt le gt ge getitem setitem delitem""".split()),
    "in": lambda item, items: item in items,
    "overwrite": operator.setitem,
    "is": is_same,
    "literal": ast.literal_eval,
    "slice": slice,
    "tuple": lambda *items: items,
    "list": lambda *items: list(items),
    "set": lambda *items: set(items),
    "dict": lambda *items: dict(zip(items[::2], items[1::2])),
    "items": tuple,
    "good_items": good_items,
    "iterate": lambda items, *_sources: iter(items),
    "unpack": unpack,
    "positions": positions,
    "raise": throw,
    "exception_class": exception_class,
    "class_names": class_names,
    "getattr": member_or,
    "hasattr": lambda owner, name: member_or(owner, name, Unknowable) is not Unknowable,
    "format": format_field,
    "concat": lambda *parts: "".join(parts),
}


def check_size(name, operands):
    """Refuses what could be huge before it's computed."""
    numbers = [abs(each) for each in operands if type(each) is int]
    largest = max(numbers, default=0)
    if name in ("pow", "ipow", "lshift", "ilshift") and len(numbers) == 2 and numbers[1] > 1000:
        raise Unknowable
    is_repeat = name in ("mul", "imul") and any(type(each) in (str, bytes, list, tuple) for each in operands)
    if (is_repeat or name in ("center", "ljust", "rjust", "zfill")) and largest > MAX_SIZE:
        raise Unknowable
    if name != "in" and any(type(each) is range and each[MAX_SIZE:] for each in operands):
        raise Unknowable


class Workspace:
    """Turns values into Python's objects and back, keeping track of which are the same object."""

    def __init__(self, objects, next_id):
        self.objects, self.next_id = objects, next_id
        self.built = {}  # by the object's id
        self.origins = {}  # by Python's id, with the thing itself so that the id isn't reused
        self.changed = {}
        self.has_placeholder = False

    def placeholder(self, value, wording=None):
        self.has_placeholder = True
        return Placeholder(value, wording)

    def remember(self, thing, value):
        self.origins[id(thing)] = (thing, value)
        return thing

    def decode(self, value):
        match value:
            case Value.text(plain) | Value.bool(plain):
                return plain
            case Value.integer(digits):
                return int(digits)
            case Value.float(digits):
                return float(digits)
            case Value.bytes(digits):
                return bytes.fromhex(digits)
            case Value.tuple(items):
                return tuple(map(self.decode, items))
            case Value.object(number):
                return self.built[number] if number in self.built else self.build(number)
            case Value.named(name) if name in PURE:
                return self.remember(PURE[name], value)
            case Value.made(operation) | Value.iterator(operation):
                return self.remember(self.apply(operation), value)
            case Value.instance(instance) if instance.is_plain:
                self.has_placeholder = True
                return PlainInstance(value)
            case Value.unknown(unknown):
                return self.placeholder(value, unknown.wording)
        return None if value == Value.nothing else self.placeholder(value)

    def build(self, number):
        def empty(kind):  # It's registered first, since it may contain itself.
            return self.built.setdefault(number, self.remember(kind(), Value.object(number)))

        match self.objects[number]:
            case Object.list(items):
                empty(list).extend(map(self.decode, items))
            case Object.set(items):
                empty(Unordered).update(map(self.decode, items))
            case Object.dict(keys, items):
                empty(dict).update(zip(map(self.decode, keys), map(self.decode, items)))
            case Object.defaults(factory, keys, items):
                empty(collections.defaultdict).update(zip(map(self.decode, keys), map(self.decode, items)))
                self.built[number].default_factory = Factory(factory)
            case _:
                return self.placeholder(Value.object(number))
        return self.built[number]

    def apply(self, operation):
        if isinstance(operation.action, Action.operator) and operation.action._0 in CLASS_MAKERS:
            return self.made_class(operation)
        operands = [self.decode(each) for each in operation.operands]
        check_size(getattr(operation.action, "_0", ""), operands)
        split = len(operands) - len(operation.keywords)
        operands, keywords = operands[:split], dict(zip(operation.keywords, operands[split:]))
        match operation.action:
            case Action.operator(name):
                return OPERATORS[name](*operands)
            case Action.attribute(name):
                return member(operands[0], name)
            case Action.method(name):
                if name == "popitem" and len(operation.operands) > 1:  # Only an OrderedDict's takes an argument.
                    raise Unknowable
                return member(operands[0], name)(*operands[1:], **keywords)

        function, *arguments = operands
        if function is isinstance and any(isinstance(each, Placeholder) for each in arguments):
            raise Unknowable
        if function is issubclass and not all(map(is_builtin_error, arguments[:1])):
            raise Unknowable
        if any(function is each for each in IGNORES_ORDER) and "key" not in keywords:
            arguments = [list(set.__iter__(each)) if isinstance(each, set) else each for each in arguments]
        if function is collections.defaultdict and arguments and (isinstance(arguments[0], Placeholder) or callable(arguments[0])):
            arguments[0] = Factory(operation.operands[1])
        result = function(*arguments, **keywords)
        return iter(tuple(result)) if function is reversed else result

    def made_class(self, operation):
        key = repr(operation)
        if key not in CLASSES:
            CLASSES[key] = CLASS_MAKERS[operation.action._0](*map(self.decode, operation.operands[1:]))
        return CLASSES[key]

    def encode_tuple_class(self, made):
        parts = made.__name__, made._fields, tuple(made._field_defaults.values())
        operation = Operation(Action.operator("named_tuple"), [Value.nothing, *map(self.encode, parts)], [])
        self.made_class(operation)  # This refuses one that can't be made again.
        return Value.made(operation)

    def encode_enum(self, made, operation):
        """However it was made, it's then made from its members' names and values."""
        if operation.action == Action.call:
            start = [Value.nothing, self.encode(made.__name__), self.encode((operation.operands[0]._0,)), Value.tuple([])]
        else:
            start = operation.operands[:4]
        names, values = zip(*made.__members__.items()) if made.__members__ else ((), ())
        return Value.made(Operation(Action.operator("enum"), [*start, self.encode(names), self.encode(tuple(each.value for each in values))], []))

    def encode_member(self, thing):
        """A mix of flags has no name of its own."""
        if type(thing) is re.RegexFlag:
            return Value.made(Operation(Action.call, [Value.named("re.RegexFlag"), self.encode(thing.value)], []))
        if id(type(thing)) not in self.origins:
            raise Unknowable
        owner, has_name = self.origins[id(type(thing))][1], thing.name in type(thing).__members__
        action, key = (Action.operator("getitem"), thing.name) if has_name else (Action.call, thing.value)
        return Value.made(Operation(action, [owner, self.encode(key)], []))

    def encode(self, thing, depth=0):
        kind = type(thing)
        # Nothing keeps track of how much of an iterator has been read, so it can't be kept for later.
        if isinstance(thing, ITERATORS) or depth > MAX_DEPTH or kind in (str, bytes, tuple) and len(thing) > MAX_SIZE:
            raise Unknowable
        if thing is None:
            return Value.nothing
        if kind is bool:
            return Value.bool(thing)
        if kind is int and thing.bit_length() < 10_000:
            return Value.integer(str(thing))
        if kind is float:
            return Value.float(repr(thing))
        if kind is str and not re.search("[\ud800-\udfff]", thing):
            return Value.text(thing)
        if kind is bytes:
            return Value.bytes(thing.hex())
        if kind is tuple:
            return Value.tuple([self.encode(each, depth + 1) for each in thing])
        if kind in (Factory, Placeholder, PlainInstance):
            return thing.stet_value
        if id(thing) in self.origins:
            return self.origins[id(thing)][1]
        if isinstance(thing, enum.Enum):
            return self.encode_member(thing)
        if is_tuple_class(kind) and id(kind) in self.origins:
            items = [self.encode(each, depth + 1) for each in tuple.__iter__(thing)]
            return Value.made(Operation(Action.call, [self.origins[id(kind)][1], *items], []))
        if kind not in (list, set, dict, collections.defaultdict):
            raise Unknowable

        number, self.next_id = self.next_id, self.next_id + 1
        self.remember(thing, Value.object(number))
        self.changed[number] = self.encode_object(thing)
        return Value.object(number)

    def encode_object(self, thing):
        if len(thing) > MAX_SIZE:
            raise Unknowable
        if isinstance(thing, list):
            return Object.list([self.encode(each) for each in thing])
        if isinstance(thing, set):
            return Object.set([self.encode(each) for each in set.__iter__(thing)])
        keys, items = [self.encode(each) for each in thing], [self.encode(each) for each in thing.values()]
        factory = getattr(thing, "default_factory", None)
        return Object.dict(keys, items) if factory is None else Object.defaults(self.encode(factory), keys, items)

    def encode_result(self, result, operation):
        if id(result) in self.origins:
            return self.origins[id(result)][1]
        if type(result) is enum.EnumType:
            if "type" in operation.keywords:
                raise Unknowable
            return self.encode_enum(result, operation)
        if is_tuple_class(result):
            return self.encode_tuple_class(result)
        if type(result) is type(iter(())):  # reversed() keeps the items as they are now.
            items = self.encode(tuple(result))
            return Value.iterator(operation._replace(action=Action.operator("iterate"), operands=[items]))
        if nesting(operation.operands) < MAX_DEPTH:
            if isinstance(result, ITERATORS):
                return Value.iterator(operation)
            if isinstance(result, BaseException) or is_exception_class(result):
                return Value.made(operation)
            # Making it again gives the same result only if no operand can change meanwhile.
            if isinstance(result, VIEWS) or isinstance(result, IMMUTABLE) and not self.objects:
                return Value.made(operation)
        return self.encode(result)


def nesting(values):
    inner = [each._0.operands for each in values if isinstance(each, (Value.made, Value.iterator))]
    inner += [each._0 for each in values if isinstance(each, Value.tuple)]
    return 1 + max(map(nesting, inner), default=0)


def wording(operation, workspace):
    """What's known of a text that's built from unknown parts."""
    operands = [workspace.decode(each) for each in operation.operands]

    def shown(part):
        return part.stet_wording if isinstance(part, Placeholder) else part

    def shown_all(parts):
        if isinstance(parts, dict):
            return {key: shown(part) for key, part in parts.items()}
        return tuple(map(shown, parts)) if isinstance(parts, tuple) else shown(parts)

    match operation.action:
        case Action.operator("add" | "iadd" | "concat"):
            return "".join(map(shown, operands))
        case Action.operator("format"):
            return operands[0].stet_wording
        case Action.call if operands[0] is str:
            return operands[1].stet_wording
        case Action.operator("mod"):
            return re.sub(r"(%(?:\(\w+\))?)[-+#0-9.]*[diouxXeEfFgGr]", r"\1s", operands[0]) % shown_all(operands[1])
        case Action.method("join"):
            return operands[0].join(map(shown, operands[1]))
        case Action.method("format"):
            split = len(operands) - len(operation.keywords)
            keywords = dict(zip(operation.keywords, map(shown, operands[split:])))
            template = re.sub(r"[!:][^{}]*\}", "}", operands[0]) if "{{" not in operands[0] else operands[0]
            return template.format(*map(shown, operands[1:split]), **keywords)


def unknown_result(operation, objects):
    try:
        text = wording(operation, Workspace(objects, 0))
        text.encode()
    except (Exception, Unknowable):  # It isn't text, or its template is unknown too.
        text = None
    return Computed.unknown(text)


def raised(error):
    try:
        message = str(error).encode(errors="replace").decode()
    except Unknowable:
        message = GAP
    code = error.code if isinstance(error, SystemExit) else 1
    if isinstance(code, Placeholder):
        return Computed.exits(code.stet_value, message)
    is_clean = code is None or isinstance(code, int) and code == 0
    return Computed.raised(Raised([class_name(kind) for kind in type(error).__mro__[:-1]], message, is_clean))


def compute(operation, objects, next_id):
    first = operation.operands[0] if operation.operands else None
    if operation.action == Action.call and isinstance(first, Value.named) and first._0 not in PURE:
        return Computed.outside

    workspace = Workspace(objects, next_id)
    try:
        result = workspace.apply(operation)
    except (Unknowable, MemoryError, RecursionError):
        return unknown_result(operation, objects)
    except BaseException as error:
        # Python's own code rejects a placeholder by its type.
        if isinstance(error, TypeError) and workspace.has_placeholder:
            return unknown_result(operation, objects)
        return raised(error)

    try:
        value = workspace.encode_result(result, operation)
        # Only the first operand is ever changed.
        if isinstance(first, Value.object) and first._0 in workspace.built:
            after = workspace.encode_object(workspace.built[first._0])
            if after != objects[first._0]:
                workspace.changed[first._0] = after
        return Computed.known(value, workspace.changed)
    except (Unknowable, RecursionError):
        return Computed.unknown(None)
