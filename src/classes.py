"""Tells which of the script's classes can be followed, and spells out what their decorators do."""
import ast

from pieces import last_name
from scopes import free_names

# These change how an instance is made, or how its attributes are found.
UNFOLLOWED_METHODS = {"__new__", "__getattr__", "__getattribute__", "__setattr__", "__get__", "__set__", "__init_subclass__"}
# These make no difference to whether a call fails.
IDLE_DECORATORS = {"abstractmethod", "final", "override", "total_ordering", "unique", "wraps"}
KINDS = {"staticmethod": "static", "classmethod": "class_method", "property": "getter", "cached_property": "getter", "setter": "setter"}


def keywords(node):
    return {each.arg: each.value for each in getattr(node, "keywords", [])}


def is_dataclass(node):
    return any(last_name(each) == "dataclass" for each in node.decorator_list)


def is_simple_member(statement):
    match statement:
        case ast.FunctionDef(name):
            return name not in UNFOLLOWED_METHODS
        case ast.AnnAssign(ast.Name(), annotation, value):
            is_odd_field = value and last_name(value) == "field" and "kw_only" in keywords(value)
            return not is_odd_field and not any(word in ast.unparse(annotation) for word in ("InitVar", "KW_ONLY"))
    return isinstance(statement, (ast.Pass, ast.Expr)) or isinstance(statement, ast.Assign) and all(
        isinstance(each, ast.Name) for each in statement.targets)


def can_follow(node, helpers):
    def is_known(decorator):
        is_plain_dataclass = last_name(decorator) == "dataclass" and not {"init", "kw_only"} & keywords(decorator).keys()
        return is_plain_dataclass or last_name(decorator) in IDLE_DECORATORS

    return (all(last_name(each.value) == "ABCMeta" for each in node.keywords) and all(map(is_known, node.decorator_list))
            and all(map(is_simple_member, node.body)) and "input" not in helpers.expand(free_names([node])))


def method_kind(function):
    """Returns its kind of Member, and the decorators that are still to be applied."""
    decorators = [each for each in function.decorator_list if last_name(each) not in IDLE_DECORATORS]
    return (KINDS[last_name(decorators[0])], decorators[1:]) if decorators and last_name(decorators[0]) in KINDS else ("method", decorators)


def dataclass_fields(node, definitions):
    """Each field's options, as field() has them. `definitions` are the classes so far, by name."""
    bases = [definitions[name] for each in reversed(node.bases) if (name := ast.unparse(each)) in definitions]
    fields = {name: options for base in bases if base.lineno < node.lineno for name, options in dataclass_fields(base, definitions).items()}
    for each in node.body if is_dataclass(node) else []:
        if isinstance(each, ast.AnnAssign) and "ClassVar" not in ast.unparse(each.annotation):
            is_field = isinstance(each.value, ast.Call) and last_name(each.value) == "field"
            fields[each.target.id] = options = keywords(each.value) if is_field else {"default": each.value} if each.value else {}
            options["class"] = node.name
    return fields


def members(node, definitions):
    """The class's statements, with those that a dataclass is given."""
    if not is_dataclass(node):
        return node.body

    parameters, lines, attributes = ["self"], [], {}
    for name, options in dataclass_fields(node, definitions).items():
        default, factory = (options.get(key) and ast.unparse(options[key]) for key in ("default", "default_factory"))
        is_computed = default and any(isinstance(each, ast.Call) for each in ast.walk(options["default"]))
        if is_computed:  # That's done once, for the class's attribute.
            attributes[name] = options["default"]
            default = name if options["class"] == node.name else f"{options['class']}.{name}"
        if ast.unparse(options.get("init", ast.Constant(True))) == "False":
            lines += [f"self.{name} = {default or f'({factory})()'}"] if default and not is_computed or factory else []
        else:
            parameters.append(f"{name}={default}" if default or factory else name)
            lines.append(f"self.{name} = ({factory})() if {name} is None else {name}" if factory else f"self.{name} = {name}")
    lines.append("if hasattr(self, '__post_init__'): self.__post_init__()")
    given = ast.parse(f"def __init__({', '.join(parameters)}):\n " + "\n ".join(lines) + "\n__eq__ = NotImplemented").body
    if any(ast.unparse(keywords(each).get("order", ast.Constant(False))) == "True" for each in node.decorator_list):
        compared = [name for name, options in dataclass_fields(node, definitions).items()
                    if ast.unparse(options.get("compare", ast.Constant(True))) != "False"]
        mine, theirs = ("".join(f"{owner}.{name}, " for name in compared) for owner in ("self", "other"))
        given += ast.parse(f"def __lt__(self, other): return ({mine}) < ({theirs})").body
    for each in ast.walk(ast.Module(given, [])):
        ast.copy_location(each, node)
    own = []
    for each in node.body:
        if not (isinstance(each, ast.AnnAssign) and each.value and last_name(each.value) == "field"):
            own.append(each)
        elif each.target.id in attributes:
            own.append(ast.Assign([each.target], attributes[each.target.id]))
    names = {each.name for each in own if isinstance(each, ast.FunctionDef)}
    return own + [each for each, name in zip(given, ["__init__", "__eq__", "__lt__"]) if name not in names]
