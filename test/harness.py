"""Writes a folder of exports, runs the built program on it, and compares what it prints."""
import collections
import itertools
import os
import pathlib
import subprocess

Run = collections.namedtuple("Run", "code out err")


def as_bytes(text):
    return text.encode() if isinstance(text, str) else text


def write_folder(name, exports):
    """Makes a new folder with these files, and returns its path. Each name may be text or bytes,
    and so may each file's contents."""
    folder = pathlib.Path(os.fsdecode(name))
    folder.mkdir(parents=True)
    for file, export in exports.items():
        path = folder / os.fsdecode(file)
        path.parent.mkdir(parents=True, exist_ok=True)
        path.write_bytes(as_bytes(export))
    return folder


def run(folder, orders=None, stderr=subprocess.PIPE, meanwhile=lambda: None):
    """Asks for a plan if there are orders, even empty ones, and otherwise for a sheet."""
    command = [os.environ["PROGRAM"], folder] + ([] if orders is None else ["--assign"])
    pipe = subprocess.PIPE
    with subprocess.Popen(command, stdin=pipe, stdout=pipe, stderr=stderr) as program:
        try:
            meanwhile()
            out, err = program.communicate(as_bytes(orders), timeout=60)
        finally:
            program.kill()
    return Run(program.returncode, out.decode(), None if err is None else err.decode())


def assert_same(title, got, expected):
    """Compares two runs. The output can be long, so only the first line that differs is shown."""
    assert got.err == expected.err, f"{title}: standard error has {got.err!r}"
    pairs = itertools.zip_longest(got.out.split("\n"), expected.out.split("\n"))
    for number, (line, wanted) in enumerate(pairs, 1):
        assert line == wanted, f"{title}: line {number} is {line!r:.200}, not {wanted!r:.200}"
    assert got.code == expected.code, f"{title}: the exit code is {got.code}"


def contents_of(folder):
    return {path: path.is_dir() or path.read_bytes() for path in folder.rglob("*")}


def check_case(name, exports, code, out="", err="", orders=None):
    """Checks the exit code and all that's printed, and that the folder is left as it was."""
    folder = write_folder(name, exports)
    before = contents_of(folder)
    assert_same(name, run(folder, orders), Run(code, out, err))
    assert contents_of(folder) == before, f"{name}: the folder changed"
