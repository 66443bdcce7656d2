"""The older compiler, from readable policies to filter bytecode.

A program is a list of tuples. An offset counts from the instruction after the jump.

    ("allow",)  ("deny",)  ("jump", offset)
    ("jump_if", test, operand, offset)  ("jump_unless", test, operand, offset)

This is the code under suspicion, and the three lines marked DEFECT are wrong on purpose.
"""
import re
from collections import namedtuple

Rule = namedtuple("Rule", "verdict roles prefix hours")


class PolicyError(Exception):
    pass


def parse_rule(words):
    verdict, *rest = words
    conditions = dict(zip(rest[::2], rest[1::2]))
    if verdict not in ("allow", "deny"):
        raise ValueError("unknown verdict")
    if 2 * len(conditions) != len(rest) or conditions.keys() - {"role", "path", "hours"}:
        raise ValueError("bad conditions")

    roles = hours = None
    if "role" in conditions:
        roles = conditions["role"].split(",")
    if "hours" in conditions:
        start, end = conditions["hours"].split("-")
        hours = int(start), int(end)
    return Rule(verdict, roles, conditions.get("path"), hours)


def parse(source):
    rules = []
    for number, line in enumerate(source.removeprefix("\ufeff").split("\n"), 1):
        uncommented = re.sub(r"(^|[ \t\r\f])#.*", "", line)
        if words := re.findall(r"[^ \t\r\f]+", uncommented):
            try:
                rules.append(parse_rule(words))
            except ValueError as error:
                raise PolicyError(f"line {number}: {error}") from None
    return rules


def specific_first(rules):
    """Moves a rule ahead of its neighbor if it's about a part of that one's path."""
    rules = list(rules)
    for at in range(len(rules) - 1):
        outer, inner = rules[at].prefix, rules[at + 1].prefix
        if outer and inner and inner != outer and inner.startswith(outer):
            # DEFECT: the order matters when one request matches both.
            rules[at], rules[at + 1] = rules[at + 1], rules[at]
    return rules


def applies_soon(rule, hour):
    """Says whether the rule is in force at this hour or the next."""
    if rule.hours is None or hour is None:
        return True
    start, end = rule.hours
    if start < end:
        return start <= hour + 1 and hour < end
    in_force = [True] * end + [False] * (start - end) + [True] * (24 - start)
    return in_force[hour + 1] or in_force[hour]  # DEFECT: there's no hour after 23.


def emit_rule(rule):
    """Returns code that gives the rule's verdict, or else goes on to whatever follows it."""
    # It's built from the end, so that each jump knows how much it has to skip.
    code = [(rule.verdict,)]
    if rule.hours:
        start, end = rule.hours
        code.insert(0, ("jump_unless", "hour_below", end, len(code)))
        if start < end:
            code.insert(0, ("jump_unless", "hour_at_least", start, len(code)))
        else:
            code.insert(0, ("jump_if", "hour_at_least", start, 1))
    if rule.prefix:
        code.insert(0, ("jump_unless", "path_starts_with", rule.prefix, len(code)))
    if rule.roles:
        count = len(rule.roles)
        tests = [("jump_if", "role_is", role, signed_byte(count - at)) for at, role in enumerate(rule.roles)]
        code = [*tests, ("jump", len(code)), *code]
    return code


def signed_byte(offset):
    return (offset + 128) % 256 - 128  # DEFECT: an offset over 127 wraps around.


class Compiler:
    def __init__(self, source):
        self.blocks = [(rule, emit_rule(rule)) for rule in specific_first(parse(source))]

    def compile(self, request):
        """Returns a program for this request.

        To keep it short, it has only the rules that a service will need within the next hour.
        """
        code = []
        for rule, block in self.blocks:
            if applies_soon(rule, request.hour):
                code += block
        return code + [("deny",)]
