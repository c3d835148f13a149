"""Makes the built program's system calls go wrong, in the ways that faults.c lists."""
import functools
import os
import subprocess


@functools.cache
def library():
    source = os.path.join(os.path.dirname(__file__), "faults.c")
    subprocess.run(["cc", "-shared", "-fPIC", source, "-o", "faults.so"], check=True)
    return os.path.abspath("faults.so")


def environment_with(**faults):
    settings = {name: str(value) for name, value in faults.items()}
    return {**os.environ, "LD_PRELOAD": library(), **settings}
