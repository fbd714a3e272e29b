"""Reads the script with ast, and translates it to the nodes in syntax.stet. It's never run."""
import ast
import builtins
import collections
import itertools
import re
import sys
import warnings
from typing import NamedTuple

import classes
import counters
import flow
import lasting
import printing
import refusals
import retries
import scopes
import stated
from definitions import Definitions, positional_names
from pieces import last_name
from stet import (Access, Action, Application, Argument, Assignment, Attempt, BadScript, Branch, ClassDefinition,
                  Effects, Form, Function, Handler, Iteration, Lasting, Loop, Member, MemberKind, Node, Parameters, Priming,
                  Purpose, Script, Source, Stated, Unknown, Use, Value, Variable, With)

warnings.simplefilter("ignore")
sys.setrecursionlimit(5000)  # Each `elif` is a level deeper than the last.

BUILTINS = {*dir(builtins), "exit", "quit", "help", "__file__", "__builtins__"}
# A subclass of SystemExit could set any exit code, so it can't be followed as these can.
EXCEPTION_CLASSES = {name for name, thing in vars(builtins).items()
                     if isinstance(thing, type) and issubclass(thing, BaseException) and thing is not SystemExit}
# The parts of the standard library that some machines lack.
OPTIONAL_MODULES = {"curses", "fcntl", "grp", "msvcrt", "pwd", "readline", "resource", "syslog", "termios",
                    "tkinter", "tty", "winreg", "winsound"}
# These read all of a generator at once, so it can be run as a list.
CONSUMERS = {"dict", "list", "max", "min", "set", "sorted", "sum", "tuple"}
PROGRAM_STARTERS = {"Popen", "call", "check_call", "check_output", "getoutput", "getstatusoutput", "popen", "run", "system"}
NOTHING = 0  # the first node, which gives None
OPERATORS = {
    ast.Add: "add", ast.Sub: "sub", ast.Mult: "mul", ast.Div: "truediv", ast.FloorDiv: "floordiv",
    ast.Mod: "mod", ast.Pow: "pow", ast.LShift: "lshift", ast.RShift: "rshift", ast.BitAnd: "and_",
    ast.BitOr: "or_", ast.BitXor: "xor", ast.USub: "neg", ast.UAdd: "pos", ast.Invert: "invert",
    ast.Eq: "eq", ast.NotEq: "ne", ast.Lt: "lt", ast.LtE: "le", ast.Gt: "gt", ast.GtE: "ge",
    ast.In: "in", ast.NotIn: "in", ast.Is: "is", ast.IsNot: "is",
}
OPPOSITES = {
    ast.Eq: ast.NotEq, ast.NotEq: ast.Eq, ast.In: ast.NotIn, ast.NotIn: ast.In, ast.Is: ast.IsNot, ast.IsNot: ast.Is,
}


class Unsupported(Exception):
    """The statement that's being translated uses something that has no translation."""


def source(node):
    text = ast.unparse(node).strip().partition("\n")[0].removesuffix(":")
    return Source(node.lineno, text if len(text) <= 100 else text[:99] + "…")


def opposite(node):
    match node:
        case ast.UnaryOp(ast.Not(), operand):
            return source(operand).text
        case ast.Compare(left, [op], right) if type(op) in OPPOSITES:
            return source(ast.copy_location(ast.Compare(left, [OPPOSITES[type(op)]()], right), node)).text
        case ast.Name() | ast.Call():
            return f"not {source(node).text}"
    return f"not ({source(node).text})"


def is_starred(node):
    return isinstance(node, ast.Starred)


def as_list(generator):
    return ast.copy_location(ast.ListComp(generator.elt, generator.generators), generator)


def opens_stdin(node):
    """Whether it's a call that gets at standard input by its number, its path or its name."""
    match node:
        case ast.Call(ast.Name("open") | ast.Attribute(ast.Name("io"), "open"), [ast.Constant(0), *_]):
            return True
        case ast.Call(ast.Name("getattr"), [_, ast.Constant("stdin" | "__stdin__"), *_]):
            return True
        case ast.Call(_, [ast.Constant("/dev/stdin"), *_]):
            return True
    return False


def commands(nodes):
    calls = [each for each in nodes if isinstance(each, ast.Call) and ast.unparse(each.func).rpartition(".")[2] in PROGRAM_STARTERS]
    return [each.value.encode(errors="replace").decode() for call in calls for each in ast.walk(call)
            if isinstance(each, ast.Constant) and isinstance(each.value, str)]


class Scope(NamedTuple):
    locals: set
    globals: set
    renamed: dict  # the variables of the comprehensions around the current node, which are run inline


class Translator(ast.NodeVisitor):
    def __init__(self, tree, silent_modules, expressions):
        self.facts = {text: stated.tree_of(text) for text in expressions}
        self.arguments = {}  # the ids of those that a fact states by their values
        definitions = Definitions(tree)
        self.helpers = flow.Helpers(definitions)
        self.refusals = refusals.Refusals(tree, definitions)
        self.uses = printing.Uses(tree, definitions, self.helpers)
        self.counters = counters.Counters(tree, definitions)
        self.counting_arguments = self.counters.steps_in_calls()
        self.purposes, self.refinements = retries.purposes(tree, self.counters), retries.refinements(tree)
        self.primings = retries.primings(tree, self.purposes, self.helpers)
        self.flags, self.held = lasting.find(tree, definitions, self.helpers)
        self.loop_sites = collections.defaultdict(lambda: next(self.numbers))
        self.silent_modules = {*sys.stdlib_module_names, *silent_modules}
        self.module_names = scopes.bound_names(list(scopes.same_scope(tree.body)))
        self.aliases = {each.asname: each.name for node in ast.walk(tree) if isinstance(node, ast.Import) for each in node.names}
        self.numbers = itertools.count(1)
        self.nodes = [Node.constant(Value.nothing)]
        self.functions = []
        self.class_definitions = {}  # by name
        self.stored_attributes = set()
        self.in_method = None  # the names of its class and its `self`
        self.exception_classes = set(EXCEPTION_CLASSES)
        self.scopes = [Scope(set(), set(), {})]  # around the current node, from the innermost to the module
        self.on_break = self.on_next_round = NOTHING  # what the current loop's `else` needs done then

    def visit(self, node):
        forms = self.forms(node)
        return self.with_facts(node, forms, getattr(self, f"visit_{type(node).__name__}", self.generic_visit)(node))

    def forms(self, node):
        """This has to come before the node's arguments are translated. The form with the most values is first."""
        found = []
        for text, tree in self.facts.items():
            if stated.is_form_of(node, tree, values := {}):
                arguments = [Argument(self.arguments.setdefault(each, len(self.arguments)), shown) for each, shown in values.items()]
                found.append(Form(text, [Access(self.variable(name), keys) for name, keys in stated.accesses(tree)], arguments))
        return sorted(found, key=lambda form: -len(form.arguments))

    def with_facts(self, node, forms, translation):
        if forms:
            translation = self.add(Node.stated(Stated(source(node), translation, forms)))
        return self.add(Node.argument(self.arguments[node], translation)) if node in self.arguments else translation

    def generic_visit(self, node):
        """An expression with no translation is treated as a call of a function with no body."""
        if not isinstance(node, ast.expr):
            raise Unsupported
        return self.apply(node, Action.call, [self.define_opaque(node, source(node).text)])

    def block(self, statements):
        return self.sequence(*[self.statement(each) for each in statements], NOTHING)

    def statement(self, node):
        try:
            if node not in self.primings:
                return self.visit(node)
            (loop, is_again), statement = self.primings[node], self.visit(node)
            return self.add(Node.asks_for_loop(Priming(self.loop_sites[loop], is_again, statement)))
        except Unsupported:
            return self.add(Node.unfollowable(source(node)))

    # Building blocks. Like the visit methods, they return the id of the node that they add.

    def add(self, node):
        self.nodes.append(node)
        return len(self.nodes) - 1

    def constant(self, value):
        return self.add(Node.constant(value))

    def literal(self, plain):
        if isinstance(plain, bool):
            return self.constant(Value.bool(plain))
        return self.constant(Value.text(plain) if isinstance(plain, str) else Value.integer(str(plain)))

    def named(self, name):
        return self.constant(Value.named(name))

    def unknown(self, node, wording=None):
        return self.constant(Value.unknown(Unknown(source(node), wording, [])))

    def sequence(self, *nodes):
        return nodes[0] if len(nodes) == 1 else self.add(Node.sequence(list(nodes)))

    def variable(self, name):
        for hops, scope in enumerate(self.scopes):
            if name in scope.renamed:
                return Variable(scope.renamed[name], hops, False)
            if name in scope.globals:
                break
            if name in scope.locals:
                return Variable(name, hops, False)
        return self.global_variable(name)

    def global_variable(self, name):
        return Variable(name, len(self.scopes) - 1, name in BUILTINS)

    def new_temporary(self):
        return Variable(f"${next(self.numbers)}", 0, False)

    def read(self, variable, node):
        return self.add(Node.variable(variable, source(node)))

    def write(self, variable, value, node):
        return self.add(Node.assign(Assignment(source(node), variable, value)))

    def temporary(self, value, node):
        """Returns a node that saves the value, and one that reads it back."""
        variable = self.new_temporary()
        return self.write(variable, value, node), self.read(variable, node)

    def apply(self, node, action, operands, keywords=(), is_spread=False, use=Use.other):
        site = next(self.numbers)
        return self.add(Node.apply(Application(site, source(node), action, list(operands), list(keywords), is_spread, use)))

    def operate(self, node, name, *operands):
        return self.apply(node, Action.operator(name), operands)

    def branch(self, node, test, then, otherwise):
        names = dict.fromkeys(each.id for each in ast.walk(node) if isinstance(each, ast.Name))
        mentions = [self.variable(name) for name in names]
        return self.add(Node.branch(Branch(source(node), opposite(node), mentions, test, then, otherwise)))

    def test(self, node):
        """Gives True or False, so that `unknown and False` is known to be false."""
        if not isinstance(node, ast.BoolOp):
            return self.add(Node.truth(self.visit(node), source(node)))
        forms = self.forms(node)
        *tests, result = map(self.test, node.values)
        for each, test in reversed(list(zip(node.values, tests))):
            sides = (result, self.literal(False)) if isinstance(node.op, ast.And) else (self.literal(True), result)
            result = self.branch(each, test, *sides)
        told = self.with_facts(node, forms, result)
        return result if told == result else self.add(Node.truth(told, source(node)))

    def items(self, node, elements):
        """A tuple of the elements, with the starred ones spread out."""
        if not any(map(is_starred, elements)):
            return self.operate(node, "tuple", *map(self.visit, elements))
        result = self.operate(node, "tuple")
        for each in elements:
            part = self.operate(each, "items", self.visit(each.value)) if is_starred(each) else self.items(node, [each])
            result = self.operate(node, "add", result, part)
        return result

    # Expressions

    def visit_Constant(self, node):
        value = node.value
        if isinstance(value, float):
            return self.constant(Value.float(repr(value)))
        if isinstance(value, bytes):
            return self.constant(Value.bytes(value.hex()))
        if isinstance(value, int) or isinstance(value, str) and not re.search("[\ud800-\udfff]", value):
            return self.literal(value)
        return NOTHING if value is None else self.unknown(node)

    def visit_Name(self, node):
        if node.id == "__name__":
            return self.literal("__main__")
        return self.read(self.variable(node.id), node)

    def is_super(self, node):
        return self.in_method and isinstance(node, ast.Call) and self.is_builtin(node.func, {"super"})

    def visit_Attribute(self, node):
        if self.is_super(node.value):
            owners = map(self.visit, node.value.args) if node.value.args else [self.read(self.variable(name), node) for name in self.in_method]
            return self.apply(node, Action.call, [self.named("super"), *owners, self.literal(node.attr)])
        return self.apply(node, Action.attribute(node.attr), [self.visit(node.value)])

    def visit_Subscript(self, node):
        return self.operate(node, "getitem", self.visit(node.value), self.visit(node.slice))

    def visit_Slice(self, node):
        parts = [self.visit(each) if each else NOTHING for each in (node.lower, node.upper, node.step)]
        return self.operate(node, "slice", *parts)

    def visit_Tuple(self, node):
        return self.items(node, node.elts)

    def visit_List(self, node):
        kind = "list" if isinstance(node, ast.List) else "set"
        if any(map(is_starred, node.elts)):
            return self.apply(node, Action.call, [self.named(kind), self.items(node, node.elts)])
        return self.operate(node, kind, *map(self.visit, node.elts))

    visit_Set = visit_List

    def visit_Dict(self, node):
        if None in node.keys:
            return self.generic_visit(node)
        return self.operate(node, "dict", *(self.visit(each) for pair in zip(node.keys, node.values) for each in pair))

    def visit_JoinedStr(self, node):
        return self.operate(node, "concat", *map(self.visit, node.values))

    def visit_FormattedValue(self, node):
        conversion = self.literal(chr(node.conversion) if node.conversion > 0 else "")
        spec = self.visit(node.format_spec) if node.format_spec else self.literal("")
        return self.operate(node.value, "format", self.visit(node.value), conversion, spec)

    def visit_UnaryOp(self, node):
        if isinstance(node.op, ast.Not):
            return self.operate(node, "not_", self.test(node.operand))
        return self.operate(node, OPERATORS[type(node.op)], self.visit(node.operand))

    def visit_BinOp(self, node):
        if type(node.op) not in OPERATORS:
            return self.generic_visit(node)
        return self.operate(node, OPERATORS[type(node.op)], self.visit(node.left), self.visit(node.right))

    def visit_BoolOp(self, node):
        *values, result = map(self.visit, node.values)
        for each, value in reversed(list(zip(node.values, values))):
            save, saved = self.temporary(value, each)
            sides = (result, saved) if isinstance(node.op, ast.And) else (saved, result)
            result = self.branch(each, self.add(Node.truth(save, source(each))), *sides)
        return result

    def visit_Compare(self, node):
        def compare(left, links):
            (op, right), *rest = links
            save, saved = self.temporary(self.visit(right), right) if rest else (self.visit(right), None)
            result = self.operate(node, OPERATORS[type(op)], left, save)
            if isinstance(op, (ast.NotIn, ast.IsNot)):
                result = self.operate(node, "not_", result)
            return self.branch(node, result, compare(saved, rest), self.literal(False)) if rest else result

        return compare(self.visit(node.left), list(zip(node.ops, node.comparators)))

    def visit_IfExp(self, node):
        return self.branch(node.test, self.test(node.test), self.visit(node.body), self.visit(node.orelse))

    def visit_NamedExpr(self, node):
        return self.store(node.target, self.visit(node.value))

    def visit_Call(self, node):
        if opens_stdin(node):
            return self.add(Node.unfollowable(source(node)))
        keywords = [each.arg or "**" for each in node.keywords]
        if "**" in keywords and last_name(node) == "format":
            return self.generic_visit(node)
        if self.in_method and ast.unparse(node) == f"vars({self.in_method[1]})":
            return self.apply(node, Action.attribute("__dict__"), [self.visit(node.args[0])])
        is_method = isinstance(node.func, ast.Attribute) and not self.is_super(node.func.value)
        is_spread = any(map(is_starred, node.args))
        arguments = node.args
        if len(arguments) == 1 and isinstance(generator := arguments[0], ast.GeneratorExp):
            if self.is_builtin(node.func, {"all", "any"}):
                return self.search(node, generator, wanted=node.func.id == "any")
            if self.is_builtin(node.func, CONSUMERS) or is_method and node.func.attr == "join":
                arguments = [as_list(generator)]

        operands = [self.visit(node.func.value if is_method else node.func)]
        operands += [self.items(node, arguments)] if is_spread else map(self.argument, arguments)
        operands += [self.argument(each.value) for each in node.keywords]
        action = Action.method(node.func.attr) if is_method else Action.call
        return self.apply(node, action, operands, keywords, is_spread, self.uses.of(node))

    # Assignments

    def lasting(self, found):
        return found and Lasting(found.inner_loop and self.loop_sites[found.inner_loop])

    def assignment(self, node, variable, value, purpose):
        flag, held = self.lasting(self.flags.get(node)), self.lasting(self.held.get(node))
        return self.add(Node.assign(Assignment(source(node), variable, value, purpose, node in self.refinements, flag, held)))

    def assign(self, node, name, value):
        variable = self.variable(name)
        return self.assignment(node, variable, value, self.purposes.get(node, Purpose.keeps if variable.hops else Purpose.checks))

    def argument(self, node):
        """A function that calls itself may pass on a counter or a flag. That's set in a copy of the parameter."""
        if node in self.counting_arguments:
            return self.assignment(node, self.new_temporary(), self.visit(node), Purpose.keeps)
        if node not in self.flags:
            return self.visit(node)
        copy = self.new_temporary()
        save = self.write(copy, self.read(self.variable(self.flags[node].variable), node), node)
        return self.sequence(save, self.assignment(node, copy, self.visit(node), Purpose.checks))

    def set_item(self, target, owner, key, value):
        is_kept = self.purposes.get(target, Purpose.keeps) == Purpose.keeps
        return self.operate(target, "setitem" if is_kept else "overwrite", owner, key, value)

    def set_attribute(self, target, owner, value):
        if target.attr == "stdin":
            raise Unsupported
        self.stored_attributes.add(target.attr)
        return self.apply(target, Action.call, [self.named("setattr"), owner, self.literal(target.attr), value])

    def store_item(self, target, value):
        """The value goes by way of a variable that stands for the item, so that a loop can replace a reply in it."""
        holder = Variable(f"${ast.unparse(target)}", 0, False)
        purpose = Purpose.replaces if self.purposes.get(target) == Purpose.replaces else Purpose.checks
        save = self.assignment(target, holder, value, purpose)
        owner, key = self.visit(target.value), self.visit(target.slice)
        return self.sequence(save, self.set_item(target, owner, key, self.read(holder, target)))

    def store(self, target, value):
        if isinstance(target, ast.Name):
            return self.assign(target, target.id, value)

        if isinstance(target, ast.Subscript):
            return self.store_item(target, value)

        save, saved = self.temporary(value, target)  # Python works out the value before the target.
        match target:
            case ast.Attribute():
                return self.sequence(save, self.set_attribute(target, self.visit(target.value), saved))
            case ast.Tuple(elts) | ast.List(elts):
                unpack, items = self.temporary(self.operate(target, "unpack", saved, self.literal(len(elts))), target)
                stores = [self.store(each, self.operate(target, "getitem", items, self.literal(at))) for at, each in enumerate(elts)]
                return self.sequence(save, unpack, *stores)
        raise Unsupported

    def visit_Assign(self, node):
        if len(node.targets) == 1:
            if isinstance(node.targets[0], ast.Tuple) and isinstance(node.value, ast.GeneratorExp):
                return self.store(node.targets[0], self.visit(as_list(node.value)))
            return self.store(node.targets[0], self.visit(node.value))
        save, saved = self.temporary(self.visit(node.value), node)
        return self.sequence(save, *(self.store(each, saved) for each in node.targets))

    def visit_AnnAssign(self, node):
        return self.store(node.target, self.visit(node.value)) if node.value else NOTHING

    def visit_AugAssign(self, node):
        target = node.target
        if type(node.op) not in OPERATORS:
            raise Unsupported

        def combined(current):
            return self.operate(node, "i" + OPERATORS[type(node.op)].rstrip("_"), current, self.visit(node.value))

        if isinstance(target, ast.Name):
            return self.store(target, combined(self.visit(target)))
        forms = self.forms(target)
        save_owner, owner = self.temporary(self.visit(target.value), target)
        if isinstance(target, ast.Attribute):
            current = self.with_facts(target, forms, self.apply(target, Action.attribute(target.attr), [owner]))
            return self.sequence(save_owner, self.set_attribute(target, owner, combined(current)))
        save_key, key = self.temporary(self.visit(target.slice), target)
        value = combined(self.operate(target, "getitem", owner, key))
        return self.sequence(save_owner, save_key, self.set_item(target, owner, key, value))

    def visit_Delete(self, node):
        def delete(target):
            if isinstance(target, ast.Subscript):
                return self.operate(target, "delitem", self.visit(target.value), self.visit(target.slice))
            return self.store(target, self.unknown(node))

        return self.sequence(*map(delete, node.targets))

    # Loops

    def loop(self, node, iteration, body):
        return self.add(Node.repeat(Loop(self.loop_sites[node], source(node), iteration, body)))

    def each(self, node, items, target, body):
        item = self.new_temporary()
        store = self.store(target, self.read(item, target))
        return self.loop(node, Iteration(items, item.name, retries.may_count_tries(node, self.counters)), self.sequence(store, body()))

    def loop_with_else(self, node, make_loop):
        """A flag says whether the `else` runs. A `finally` can cancel a `break`, so each round sets it again."""
        outer = self.on_break, self.on_next_round
        ran_out = self.new_temporary()
        start, stop = (self.write(ran_out, self.literal(each), node) for each in (True, False))
        self.on_break, self.on_next_round = (stop, start) if node.orelse else (NOTHING, NOTHING)
        try:
            loop = make_loop(lambda: self.sequence(self.block(node.body), self.on_next_round, NOTHING))
        finally:
            self.on_break, self.on_next_round = outer
        if not node.orelse:
            return loop
        condition = Source(node.lineno, "the loop runs out")
        test = self.add(Node.variable(ran_out, condition))
        otherwise = Branch(condition, "the loop is left early", [], test, self.block(node.orelse), NOTHING)
        return self.sequence(start, loop, self.add(Node.branch(otherwise)))

    def visit_For(self, node):
        items = self.visit(node.iter)
        return self.loop_with_else(node, lambda body: self.each(node, items, node.target, body))

    def visit_While(self, node):
        def make_loop(body):
            leave = self.add(Node.breaks(source(node.test)))
            return self.loop(node, None, self.branch(node.test, self.test(node.test), body(), leave))

        return self.loop_with_else(node, make_loop)

    def visit_Break(self, node):
        return self.sequence(self.on_break, self.add(Node.breaks(source(node))))

    def visit_Continue(self, node):
        return self.sequence(self.on_next_round, self.add(Node.continues(source(node))))

    # Comprehensions

    def is_builtin(self, node, names):
        return isinstance(node, ast.Name) and node.id in names and self.variable(node.id).is_builtin and node.id not in self.module_names

    def comprehension(self, node, start, add_item, after_loop=NOTHING):
        """`start` follows the first iterable, which may ask a question, and `after_loop` follows each of the inner loops."""
        def clause(at, items):
            each = node.generators[at]

            def body():
                tests = [(test, self.test(test)) for test in each.ifs]
                if at + 1 < len(node.generators):
                    result = self.sequence(clause(at + 1, self.visit(node.generators[at + 1].iter)), after_loop)
                else:
                    result = add_item()
                for test, holds in reversed(tests):
                    result = self.branch(test, holds, self.sequence(result, NOTHING), NOTHING)
                return result

            header = ast.copy_location(ast.For(each.target, each.iter, [], []), node)
            return self.each(header, items, each.target, body)

        save, first_items = self.temporary(self.visit(node.generators[0].iter), node)
        names = {name.id for each in node.generators for name in ast.walk(each.target) if isinstance(name, ast.Name)}
        outer = self.scopes[0]
        self.scopes[0] = outer._replace(renamed=outer.renamed | {name: f"{name}${next(self.numbers)}" for name in names})
        try:
            return self.sequence(save, start, clause(0, first_items))
        finally:
            self.scopes[0] = outer

    def visit_ListComp(self, node):
        kind, method = ("list", "append") if isinstance(node, ast.ListComp) else ("set", "add")
        start, result = self.temporary(self.operate(node, kind), node)
        loop = self.comprehension(node, start, lambda: self.apply(node, Action.method(method), [result, self.visit(node.elt)]))
        return self.sequence(loop, result)

    visit_SetComp = visit_ListComp

    def visit_DictComp(self, node):
        start, result = self.temporary(self.operate(node, "dict"), node)
        loop = self.comprehension(node, start, lambda: self.operate(node, "setitem", result, self.visit(node.key), self.visit(node.value)))
        return self.sequence(loop, result)

    def search(self, node, generator, wanted):
        """any() and all() stop at the first item that settles them."""
        name = self.new_temporary()
        leave, result = self.add(Node.breaks(source(node))), self.read(name, node)

        def on(test_node, test, then):
            return self.branch(test_node, test, *((then, NOTHING) if wanted else (NOTHING, then)))

        def check_item():
            return on(generator.elt, self.test(generator.elt), self.sequence(self.write(name, self.literal(wanted), node), leave))

        start = self.write(name, self.literal(not wanted), node)
        loop = self.comprehension(generator, start, check_item, after_loop=on(node, result, leave))
        return self.sequence(loop, result)

    # Functions

    def effects(self, node):
        inside = list(ast.walk(node))
        reads = [self.variable(name) for name in sorted(scopes.free_names([node]))]
        walruses = {each.target.id for each in scopes.same_scope([node]) if isinstance(each, ast.NamedExpr)}
        writes = [self.global_variable(name) for name in sorted(scopes.declared(inside, ast.Global))]
        writes += [self.variable(name) for name in sorted(scopes.declared(inside, ast.Nonlocal) | walruses)]
        checks = sorted(self.refusals.checks(node)) + [f"except {name}" for name in sorted(self.refusals.catches(node))]
        return Effects(reads, writes, self.library_names(inside), commands(inside), checks)

    def library_names(self, nodes):
        """Such as sys.stdin, whichever name sys was imported under."""
        names = {f"{self.aliases.get(each.value.id, each.value.id)}.{each.attr}"
                 for each in nodes if isinstance(each, ast.Attribute) and isinstance(each.value, ast.Name)}
        names |= {"sys.stdin" for each in nodes if opens_stdin(each)}
        names |= {f"sys.{each.attr}" for each in nodes if isinstance(each, ast.Attribute) and each.attr in ("stdin", "exit")}
        for each in nodes:
            if isinstance(each, (ast.Import, ast.ImportFrom)):
                prefix = f"{each.module}." if isinstance(each, ast.ImportFrom) else ""
                modules = [prefix + alias.name for alias in each.names]
                names |= {name if self.is_silent(name) else "__import__" for name in modules}
        return sorted(names)

    def define_opaque(self, node, name):
        self.functions.append(Function(name, Parameters([], [], None, None, []), None, self.effects(node), False))
        return self.add(Node.define(len(self.functions) - 1, []))

    def define(self, node, name, outside_class=None):
        """A method's body is in the scope outside its class, though its defaults aren't."""
        arguments, inside = node.args, list(scopes.same_scope(scopes.body_of(node)))
        positional = positional_names(node)
        keyword_only = [each.arg for each in arguments.kwonlyargs]
        defaults = dict(zip(positional[len(positional) - len(arguments.defaults):], arguments.defaults))
        defaults |= {name: value for name, value in zip(keyword_only, arguments.kw_defaults) if value}
        rest, extra = (each and each.arg for each in (arguments.vararg, arguments.kwarg))
        parameters = Parameters(positional, keyword_only, rest, extra, list(defaults))

        body, defined_before = None, len(self.functions)
        is_generator = any(isinstance(each, (ast.Yield, ast.YieldFrom)) for each in inside)
        if not (is_generator or isinstance(node, ast.AsyncFunctionDef)):
            outer = self.scopes
            self.scopes = [Scope(scopes.local_names(node), scopes.declared(inside, ast.Global), {}), outside_class or outer[0], *outer[1:]]
            try:
                body = self.visit(node.body) if isinstance(node, ast.Lambda) else self.block(node.body)
            finally:
                self.scopes = outer

        makes_closures = len(self.functions) > defined_before
        values = [self.visit(each) for each in defaults.values()]
        self.functions.append(Function(name, parameters, body, self.effects(node), makes_closures, bool(outside_class),
                                       retries.restarts(node)))
        return self.add(Node.define(len(self.functions) - 1, values))

    def visit_Lambda(self, node):
        return self.define(node, "lambda")

    def decorated(self, function, decorators):
        for decorator in reversed(decorators):
            if last_name(decorator) not in classes.IDLE_DECORATORS:
                function = self.apply(decorator, Action.call, [self.visit(decorator), function])
        return function

    def visit_FunctionDef(self, node):
        return self.assign(node, node.name, self.decorated(self.define(node, node.name), node.decorator_list))

    visit_AsyncFunctionDef = visit_FunctionDef

    def visit_ClassDef(self, node):
        is_exception = node.bases and all(ast.unparse(each) in self.exception_classes for each in node.bases)
        if is_exception and not node.decorator_list and not retries.may_ask(ast.walk(node)):
            self.exception_classes.add(node.name)
            keeps_to_itself = scopes.free_names([node]) <= BUILTINS | self.exception_classes
            methods = NOTHING if keeps_to_itself else self.define_opaque(node, node.name)
            made = self.operate(node, "exception_class", self.literal(node.name), methods, *map(self.visit, node.bases))
            return self.assign(node, node.name, made)

        opaque = self.define_opaque(node, node.name)
        runs_code = bool(node.decorator_list) or any(isinstance(each, ast.Call) for each in scopes.same_scope(node.body))
        if classes.can_follow(node, self.helpers):
            annotated = [each.target.id for each in node.body if isinstance(each, ast.AnnAssign)]
            definition = ClassDefinition(source(node), opaque, runs_code, [*map(self.visit, node.bases)], self.members(node), annotated)
            self.class_definitions[node.name] = node
            return self.assign(node, node.name, self.add(Node.define_class(definition)))

        definition = self.assign(node, node.name, opaque)
        return self.apply(node, Action.call, [definition]) if runs_code else definition

    def members(self, node):
        """Each also goes in a variable of its own, for the class's later statements to read."""
        found, outside, in_method = [], self.scopes[0], self.in_method

        def add_member(name, kind, value):
            variable = self.new_temporary()
            self.scopes[0] = self.scopes[0]._replace(renamed=self.scopes[0].renamed | {name: variable.name})
            found.append(Member(name, getattr(MemberKind, kind), self.write(variable, value, node)))
            return self.read(variable, node)

        try:
            for each in classes.members(node, self.class_definitions):
                if isinstance(each, ast.FunctionDef):
                    kind, decorators = classes.method_kind(each)
                    self.in_method = each.args.args and (node.name, each.args.args[0].arg)
                    add_member(each.name, kind, self.decorated(self.define(each, each.name, outside), decorators))
                elif isinstance(each, (ast.Assign, ast.AnnAssign)) and each.value:
                    value = self.visit(each.value)
                    for target in getattr(each, "targets", None) or [each.target]:
                        value = add_member(target.id, "attribute", value)
        finally:
            self.scopes[0], self.in_method = outside, in_method
        return found

    def visit_Return(self, node):
        return self.add(Node.returns(self.visit(node.value) if node.value else NOTHING, source(node)))

    # Exceptions

    def handler(self, node, classes, body):
        text = source(classes).text if classes else "an error"
        caught = self.visit(classes) if classes else self.named("BaseException")
        return Handler(Source(node.lineno, f"{text} is raised"), f"{text} isn't raised", caught, body)

    def visit_Try(self, node):
        body, handlers = self.block(node.body), []
        for each in node.handlers:
            bind = self.assign(each, each.name, self.unknown(each, wording="…")) if each.name else NOTHING
            handlers.append(self.handler(each, each.type, self.sequence(bind, self.block(each.body))))
        if handlers:
            body = self.add(Node.attempt(Attempt(body, handlers, self.block(node.orelse))))
        return self.add(Node.cleanup(body, self.block(node.finalbody))) if node.finalbody else body

    def visit_Raise(self, node):
        return self.add(Node.raises(node.exc and self.visit(node.exc), source(node)))

    def visit_Assert(self, node):
        error = self.apply(node, Action.call, [self.named("AssertionError"), *([self.visit(node.msg)] if node.msg else [])])
        return self.branch(node.test, self.test(node.test), NOTHING, self.add(Node.raises(error, source(node))))

    def visit_With(self, node):
        def within(items):
            if not items:
                return self.block(node.body)
            manager, target = items[0].context_expr, items[0].optional_vars
            if isinstance(manager, ast.Call) and ast.unparse(manager.func).endswith("suppress"):
                classes = ast.copy_location(ast.Tuple(manager.args, ast.Load()), manager)
                return self.add(Node.attempt(Attempt(within(items[1:]), [self.handler(node, classes, NOTHING)], NOTHING)))
            save, saved = self.temporary(self.visit(manager), manager)
            entered = self.apply(manager, Action.method("__enter__"), [saved])
            leave = Application(next(self.numbers), source(manager), Action.method("__exit__"), [saved], [], False)
            block = With(within(items[1:]), leave, self.refusals.stacks_handler(manager))
            return self.sequence(save, self.store(target, entered) if target else entered, self.add(Node.within(block)))

        return within(node.items)

    # Other statements

    def visit_Expr(self, node):
        return self.visit(node.value)

    def visit_Pass(self, node):
        return NOTHING

    visit_Global = visit_Nonlocal = visit_Pass

    def visit_If(self, node):
        return self.branch(node.test, self.test(node.test), self.block(node.body), self.block(node.orelse))

    def is_silent(self, module):
        return module.partition(".")[0] in self.silent_modules

    def load_module(self, node, module):
        if not self.is_silent(module):
            return self.add(Node.unfollowable(source(node)))
        if module.partition(".")[0] in sys.stdlib_module_names - OPTIONAL_MODULES:
            return NOTHING
        return self.apply(node, Action.call, [self.named("import")])  # This call may fail.

    def visit_Import(self, node):
        steps = []
        for each in node.names:
            module = each.name if each.asname else each.name.partition(".")[0]
            steps += [self.load_module(node, each.name), self.assign(node, each.asname or module, self.named(module))]
        return self.sequence(*steps)

    def visit_ImportFrom(self, node):
        if node.level or node.names[0].name == "*":
            raise Unsupported
        stores = [self.assign(node, each.asname or each.name, self.named(f"{node.module}.{each.name}")) for each in node.names]
        return self.sequence(self.load_module(node, node.module), *stores)


def expression(text):
    return stated.expression(text)


def outcome(text):
    return stated.outcome(text)


def parse(source, silent_modules, expressions):
    try:
        tree = ast.parse(bytes(source))
        compile(tree, "script", "exec", dont_inherit=True)  # This finds errors such as a stray `break`.
        translator = Translator(tree, silent_modules, expressions)
        return Script(translator.block(tree.body), translator.nodes, translator.functions, sorted(translator.stored_attributes))
    except SyntaxError as error:
        raise BadScript(error.lineno or None, error.msg)
    except ValueError as error:
        raise BadScript(None, str(error))
    except (RecursionError, MemoryError):
        raise BadScript(None, "it's nested too deeply")
