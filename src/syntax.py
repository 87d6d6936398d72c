"""The Python side of syntax.stet: parses a file, and flattens its tree into a list of nodes.

The tree is the ast module's, regrouped where that suits a reader: a dict's key goes with its value,
a parameter with its default, and `async` and `except*` are leaves. It leaves out only positions, what
follows from a node's place (Load or Store), a string's `u` prefix and a docstring's margins.
"""
import ast
import codecs
import copy
import functools
import gc
import importlib.util
import re
import textwrap
import unicodedata
import warnings

from stet import Category, Import, InvalidSource, Lines, Node, Row

# What the parser has to say about the files' style is no part of a comparison.
warnings.simplefilter("ignore")

# Trees have no cycles, and searching a large one for them takes longer than building it.
gc.disable()


class Leaf(ast.AST):
    """Something that the ast module keeps as a plain value, such as a name after `global`."""
    _fields = ("text",)


class DictItem(ast.AST):
    _fields = ("key", "value")


class Parameter(ast.AST):
    _fields = ("arg", "annotation", "default")


DEFINITIONS = (ast.FunctionDef, ast.AsyncFunctionDef, ast.ClassDef)
STATEMENTS = (ast.stmt, ast.ExceptHandler, ast.match_case)
BLOCK_FIELDS = ("decorator_list", "body", "orelse", "finalbody", "handlers", "cases")

MAX_CODE_LENGTH = 2000

# All that could be a list of imported names: up to the end of the line, and up to a closing parenthesis. The word
# in a string or a comment can't hide a real import, since a match that runs into one of its kind takes all of it.
# Matches of one kind don't overlap, so the cost is in step with the file's size.
IMPORT_LISTS = (
    re.compile(r"import\b.*(?:(?<=\\)\n.*)*"),
    re.compile(r"import[\s\\]*\([^)#]*(?:#.*[^)#]*)*"),
)

# The field that holds each kind's name.
NAME_FIELDS = {
    "FunctionDef": "name", "ClassDef": "name", "Name": "id", "Attribute": "attr", "Parameter": "arg",
    "keyword": "arg", "alias": "name", "MatchAs": "name", "MatchStar": "name", "Leaf": "text",
}

# The fields that make up the other kinds' values.
VALUE_FIELDS = {
    "Constant": ("value", "kind"), "MatchSingleton": ("value",), "ImportFrom": ("module", "level"),
    "BinOp": ("op",), "BoolOp": ("op",), "UnaryOp": ("op",), "AugAssign": ("op",), "Compare": ("ops",),
    "FormattedValue": ("conversion",), "AnnAssign": ("simple",), "comprehension": ("is_async",),
}

# These are written before the fields that the ast module lists first.
LEADING_FIELDS = {
    "FunctionDef": ("decorator_list", "type_params", "args", "returns"),
    "ClassDef": ("decorator_list", "type_params"),
    "IfExp": ("body",),
}

OPERATORS = {
    "Add": "+", "Sub": "-", "Mult": "*", "MatMult": "@", "Div": "/", "Mod": "%", "Pow": "**",
    "LShift": "<<", "RShift": ">>", "BitOr": "|", "BitXor": "^", "BitAnd": "&", "FloorDiv": "//",
    "And": "and", "Or": "or", "Invert": "~", "Not": "not", "UAdd": "+", "USub": "-",
    "Eq": "==", "NotEq": "!=", "Lt": "<", "LtE": "<=", "Gt": ">", "GtE": ">=",
    "Is": "is", "IsNot": "is not", "In": "in", "NotIn": "not in",
}


def kind_of(node):
    return type(node).__name__.removeprefix("Async").replace("TryStar", "Try")


def value_of(node, kind):
    if kind in NAME_FIELDS:
        return getattr(node, NAME_FIELDS[kind]) or ""
    match kind:
        case "Constant" | "MatchSingleton":
            # Python refuses to print a huge integer in decimal.
            is_huge = isinstance(node.value, int) and node.value.bit_length() > 10_000
            return hex(node.value) if is_huge else "..." if node.value is ... else repr(node.value)
        case "ImportFrom":
            return "." * node.level + (node.module or "")
        case "BinOp" | "BoolOp" | "UnaryOp":
            return OPERATORS[kind_of(node.op)]
        case "AugAssign":
            return OPERATORS[kind_of(node.op)] + "="
        case "Compare":
            return ", ".join(OPERATORS[kind_of(op)] for op in node.ops)
        case "FormattedValue":
            return "" if node.conversion == -1 else "!" + chr(node.conversion)
        case "AnnAssign":
            return "" if node.simple else "()"
        case "comprehension":
            return "async for" if node.is_async else "for"
    return ""


def spanning(node, first, last):
    """Gives a node that's made here the position from the start of one node to the end of another."""
    node.lineno, node.col_offset = first.lineno, first.col_offset
    node.end_lineno, node.end_col_offset = last.end_lineno, last.end_col_offset
    return node


def parameters_of(arguments):
    positional = [("posonlyargs", arg) for arg in arguments.posonlyargs] + [("args", arg) for arg in arguments.args]
    defaults = [None] * (len(positional) - len(arguments.defaults)) + arguments.defaults
    listed = [(field, arg, default) for (field, arg), default in zip(positional, defaults)]
    listed.append(("vararg", arguments.vararg, None))
    listed += [("kwonlyargs", arg, default) for arg, default in zip(arguments.kwonlyargs, arguments.kw_defaults)]
    listed.append(("kwarg", arguments.kwarg, None))
    for field, arg, default in listed:
        if arg:
            yield field, spanning(Parameter(arg.arg, arg.annotation, default), arg, default or arg)


@functools.cache
def child_fields(kind, fields):
    """Returns every field that isn't part of a node's value, so one that Python adds can't be lost."""
    skipped = ("ctx", NAME_FIELDS.get(kind), *VALUE_FIELDS.get(kind, ()))
    return [field for field in dict.fromkeys((*LEADING_FIELDS.get(kind, ()), *fields)) if field not in skipped]


def children_of(node, kind):
    """Yields each child with its field."""
    if kind == "Dict":
        for key, value in zip(node.keys, node.values):
            yield "items", spanning(DictItem(key, value), key or value, value)
        return

    for field in child_fields(kind, node._fields):
        value = getattr(node, field, None)
        for item in value if isinstance(value, list) else [value]:
            if isinstance(item, ast.arguments):
                yield from parameters_of(item)
            elif isinstance(item, ast.AST):
                yield field, item
            elif item is not None:
                yield field, Leaf(str(item))


def trim_docstring(node):
    if ast.get_docstring(node, clean=False) is not None:
        constant = node.body[0].value
        first, *rest = [line.rstrip(" \t") for line in constant.value.split("\n")]
        constant.value = (first + "\n" + textwrap.dedent("\n".join(rest))).strip(" \t\n")


def category_of(node, kind):
    if isinstance(node, DEFINITIONS):
        return Category.definition
    if isinstance(node, STATEMENTS):
        return Category.statement
    return Category.identifier if kind in NAME_FIELDS else Category.other


def lines_of(node, children, parent_line):
    if hasattr(node, "lineno"):
        decorators = getattr(node, "decorator_list", None)
        return Lines((decorators[0] if decorators else node).lineno, node.end_lineno)

    # The module, a `case`, a `with` item and a comprehension's `for` have no position of their own.
    spans = [lines_of(child, children_of(child, kind_of(child)), parent_line) for _, child in children]
    return Lines(spans[0].first, spans[-1].last) if spans else Lines(parent_line, parent_line)


def flatten(module):
    """Yields each ast node with its Node, in preorder. It has no recursion, since trees can be deep."""
    pending = [(module, "", 0, 1)]
    while pending:
        node, field, depth, parent_line = pending.pop()
        kind = kind_of(node)
        if isinstance(node, (ast.Module, *DEFINITIONS)):
            trim_docstring(node)
        children = list(children_of(node, kind))
        if kind != type(node).__name__:
            modifier = Leaf("except*" if kind == "Try" else "async")
            children.insert(len(getattr(node, "decorator_list", ())), ("modifier", modifier))

        lines = lines_of(node, children, parent_line)
        line = lines.last if kind == "Attribute" else getattr(node, "lineno", lines.first)
        yield node, Node(Row(depth, field, kind, value_of(node, kind)), category_of(node, kind), lines, line)
        pending += [(child, child_field, depth + 1, line) for child_field, child in reversed(children)]


def unparse(node):
    match node:
        case Leaf():
            return node.text
        case DictItem():
            return ast.unparse(ast.Dict([node.key], [node.value]))[1:-1]
        case Parameter():
            default = "=" + ast.unparse(node.default) if node.default else ""
            return ast.unparse(ast.arg(node.arg, node.annotation)) + default
    if isinstance(node, STATEMENTS):
        node = copy.copy(node)
        for field in BLOCK_FIELDS:
            if hasattr(node, field):
                setattr(node, field, [])
    return ast.unparse(node)


def utf8_lines(source):
    """Returns the lines that positions refer to. A column counts UTF-8 bytes, whatever the encoding."""
    try:
        source = importlib.util.decode_source(source).encode()
    except (SyntaxError, UnicodeError, LookupError):
        # If the parser takes it, it's UTF-8 with some other bytes in a comment.
        source = source.removeprefix(codecs.BOM_UTF8)
    return source.splitlines()


def parse_module(source):
    try:
        return ast.parse(source)
    except SyntaxError as error:
        raise InvalidSource(error.lineno or None, error.msg) from None
    except ValueError as error:
        raise InvalidSource(None, str(error)) from None
    except (RecursionError, MemoryError):
        raise InvalidSource(None, "too deeply nested or too large for Python's parser") from None


def could_import(source, names):
    """Whether any of these names follows an `import`."""
    text = b"\n".join(utf8_lines(source)).decode(errors="replace")
    lists = " ".join(found for pattern in IMPORT_LISTS for found in pattern.findall(text))
    words = set(re.split(r"[\s\\(),;#]+", lists))

    # The parser normalizes names too. That can be slow for a long word, and no spelling of a name is longer
    # than its decomposed one.
    longest = max((len(unicodedata.normalize("NFKD", name)) for name in names), default=0)
    return not {unicodedata.normalize("NFKC", word) for word in words if len(word) <= longest}.isdisjoint(names)


def imports_of(source, names):
    # Most files needn't be parsed.
    if not could_import(source, names):
        return []

    found, pending = [], [parse_module(source)]
    while pending:
        node = pending.pop()
        if isinstance(node, ast.ImportFrom):
            found += [Import(alias.name, alias.lineno) for alias in node.names if alias.name in names]
        pending += [child for field in BLOCK_FIELDS for child in getattr(node, field, ()) if isinstance(child, STATEMENTS)]
    return found


class Syntax:
    def __init__(self, module, source):
        self.ast_nodes, self.flat_nodes = zip(*flatten(module))
        self.lines = utf8_lines(source)
        self.codes = {}

    @staticmethod
    def parse(source):
        return Syntax(parse_module(source), source)

    def nodes(self):
        return list(self.flat_nodes)

    def spelling(self, node):
        tree = self.ast_nodes[node]
        first, last = self.flat_nodes[node].lines
        lines = self.lines[first - 1:last]
        if hasattr(tree, "lineno"):
            # A view doesn't copy the start of a line, which may have very many statements.
            lines[-1] = memoryview(lines[-1])[:tree.end_col_offset]
            lines[0] = lines[0][tree.col_offset:] if tree.lineno == first else lines[0].lstrip()
        return b"\n".join(lines).decode(errors="replace")

    def whole_code(self, node):
        tree = self.ast_nodes[node]
        try:
            code = unparse(tree).strip().replace("\n", "\\n")
        except (RecursionError, ValueError):
            # Python can parse deeper trees, longer integers and odder f-strings than it can print.
            code = " ".join(self.spelling(node).split())
        if isinstance(tree, ast.If) and self.lines[tree.lineno - 1].startswith(b"elif", tree.col_offset):
            code = "el" + code.removeprefix("el")
        return code.encode(errors="backslashreplace").decode()

    def code(self, node):
        if node not in self.codes:
            self.codes[node] = self.whole_code(node)[:MAX_CODE_LENGTH]
        return self.codes[node]
