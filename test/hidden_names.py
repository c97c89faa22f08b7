#!/usr/bin/env python3
"""Checks that the built program, $PROGRAM, writes only its own messages, with no file's name.

The runtime can write to standard error too, which no claim or simulated test sees. So this types
the key as each file's name, by every route in ROUTES, from ordinary and odd working folders.
In the deepest of those, it also expects exact answers, and tries having too few descriptors.
"""
import itertools
import os
import re
import resource
import subprocess
import sys
from pathlib import Path

KEY = "8f3a61c2d4e5079b1a2b3c4d5e6f7081"
TOP = Path.cwd()
LONG = "0" * 200
HALF = "/".join([LONG] * 11)  # Twice this is over 4,096 bytes.

ROUTES = [
    "{name}", "./{name}", "../{name}", "{name}/", "{name}/..", "{name}/{name}", "{name}" * 200,
    "{top}/{name}", "{top}/{half}/{half}/{name}", "{top}/half/rest/{name}",
    "{top}/half/{half}/{name}", "{top}/loop/{name}", "{top}/links/{name}",
    "/proc/self/cwd/{name}", "/proc/thread-self/cwd/{name}", "/proc/self/root{top}/{name}",
    "/dev/fd/{folder}/{name}", "/proc/thread-self/fd/{folder}/{name}",
    "/dev/fd/{file}", "/proc/thread-self/fd/{file}",
]
REASONS = [
    "no such file or folder", "access is denied", "the path or the operation is invalid",
    "it isn't a folder",
]
TABLE = """\
accepted: tag matches, counter 7, device minimum 7
section   marker at  payload at  size  free
loader   0x00000034  0x00000040    32     -
absent: kernel, config, recovery
"""


def enter(path):
    for name in path.split("/"):
        os.makedirs(name, exist_ok=True)
        os.chdir(name)


def try_routes(files, is_there):
    """Names each of the three files by each route, from the working folder."""
    folder = os.open(".", os.O_RDONLY)
    for role, contents in files.items():
        if is_there:
            Path(KEY).write_bytes(contents)
        file = os.open(KEY if is_there else TOP / role, os.O_RDONLY)
        link = TOP / "links" / KEY
        link.unlink(missing_ok=True)
        link.symlink_to(f"/proc/thread-self/fd/{file}")

        for route in ROUTES:
            names = {each: TOP / each for each in files}
            names[role] = route.format(name=KEY, top=TOP, half=HALF, folder=folder, file=file)
            run = subprocess.run(
                [os.environ["PROGRAM"], names["image"], "--key", names["key file"],
                 "--device", names["device file"]],
                stdin=subprocess.DEVNULL, capture_output=True, text=True,
                pass_fds=[folder, file], timeout=50)
            allowed = [(0, TABLE, "")]
            allowed += [(2, "", f"bootscan: can't read the {role}: {why}\n") for why in REASONS]
            if (run.returncode, run.stdout, run.stderr) not in allowed:
                yield f"the {role} as {route[:40]}: exit code {run.returncode}, {run.stderr[:200]!r}"

        os.close(file)
        if is_there:
            os.remove(KEY)
    os.close(folder)


def run_logged(image, key, max_descriptors=None):
    """Returns the exit code and all that's printed, with both outputs sent to a log file."""
    def limit_descriptors():
        if max_descriptors is not None:
            resource.setrlimit(resource.RLIMIT_NOFILE, (max_descriptors, max_descriptors))

    with open(TOP / "log", "w") as log:
        run = subprocess.run(
            [os.environ["PROGRAM"], image, "--key", key, "--device", TOP / "device file"],
            stdin=subprocess.DEVNULL, stdout=log, stderr=log, preexec_fn=limit_descriptors, timeout=50)
    return run.returncode, (TOP / "log").read_text()


def try_deep_folder(files):
    """Expects that only absolute names are read, as the working folder's path is too long."""
    for role, contents in files.items():
        Path(role).write_bytes(contents)

    for image, key, expected in [
        ("image", KEY, (2, "bootscan: can't read the key file: access is denied\n")),
        ("image", "key file", (2, "bootscan: can't read the key file: access is denied\n")),
        ("image", TOP / "key file", (2, "bootscan: can't read the image: access is denied\n")),
        (TOP / "image", TOP / "key file", (0, TABLE)),
    ]:
        outcome = run_logged(image, key)
        if outcome != expected:
            yield f"{image} with {key} in the deep folder: {outcome}"

    # With too few descriptors to keep the runtime quiet, no file is tried.
    for limit in [3, 4, 5, 6]:
        code, printed = run_logged("image", KEY, max_descriptors=limit)
        if code != 2 or not re.fullmatch("bootscan: can't open standard error: .*\n", printed):
            yield f"with {limit} descriptors: exit code {code}, {printed!r}"


def main():
    Path("key file").write_text(KEY)
    Path("device file").write_text("min-counter 7\nloader required\n")
    make_image = Path(__file__).parent / "../demo/make_image.py"
    Path("image").write_bytes(
        subprocess.check_output([sys.executable, make_image, "key file", "7", "loader=key file"]))
    files = {role: Path(role).read_bytes() for role in ["key file", "device file", "image"]}

    # half/rest is a short name for the deepest folder.
    os.mkdir("links")
    os.symlink("loop", "loop")
    os.symlink(HALF, "half")
    enter(HALF)
    os.symlink(HALF, "rest")

    faults = []
    for folder, is_there in itertools.product([".", HALF, f"{HALF}/{HALF}"], [False, True]):
        os.chdir(TOP)
        enter(folder)
        faults += try_routes(files, is_there)

    os.chdir(TOP)
    enter(f"{HALF}/{HALF}")
    faults += try_deep_folder(files)

    os.chdir(TOP)
    enter("removed")
    os.rmdir("../removed")
    faults += try_routes(files, is_there=False)

    subprocess.run(["rm", "-r", LONG], cwd=TOP, check=True)
    if faults:
        sys.exit("\n".join(faults + [f"{len(faults)} runs wrote something else"]))


main()
