"""Runs a script's checks apart from each other, so that a failure says which rule broke."""
import os
import sys
import traceback


def check_each(*checks):
    """Calls each function in an empty folder of its own. Its docstring is the rule it checks."""
    top, broken = os.getcwd(), []
    for check in checks:
        folder = os.path.join(top, check.__name__)
        os.mkdir(folder)
        os.chdir(folder)
        try:
            check()
        except Exception:
            traceback.print_exc()
            broken.append(f"This rule broke: {check.__doc__}")
    if broken:
        sys.exit("\n".join(broken))
