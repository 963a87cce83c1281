#!/usr/bin/env python3
"""Records a sample of old data, which src/old_data/ opens. Run it only if one has to change.

    old_data/record.py SAMPLE

It plays the sample's scene.txt on an old commit, so the scene uses that commit's helpers. A built
server won't do, since a scene can't check its password hashes.
"""
import pathlib
import re
import shutil
import subprocess
import sys
import tempfile

# Each is the last commit that did what its comment says.
COMMITS = {
    "first_version": "799b643",  # saved debts in whole millionths
    "before_moderation": "abb4b35",  # couldn't hide anything
    "before_stricter_rules": "096ebc5",  # allowed any name, short excerpts and suspended readers
}

IMPORTS = """import codec
import io
import server/scenarios
"""

# A scene may call `record` too, to keep a reply.
RECORDING = """
fn record(name: Str, bytes: [u8]) { trace("FILE {name} {codec.hex(bytes)} END") }

test "record" with scenarios {
  scenes.with_server(() => {
    play()
    scenarios.send_sigterm()
    for name in io.list_names("data") {
      if scenarios.read_file_bytes("data/{name}") is some(bytes) { record("data/{name}", bytes) }
    }

    for name in io.list_names("data/store") {
      record("data/store/{name}", io.read("data/store/{name}"))
    }
  })
}
"""

def record(sample, commit):
    scene = IMPORTS + (sample / "scene.txt").read_text() + RECORDING
    with tempfile.TemporaryDirectory() as old:
        subprocess.run(["git", "clone", "-q", sample.parent.parent, old], check=True)
        subprocess.run(["git", "checkout", "-q", commit], cwd=old, check=True)
        pathlib.Path(old, "src/main.tests").write_text(scene)
        command = ["stet", "test", "src/main.tests"]
        run = subprocess.run(command, cwd=old, capture_output=True, text=True)

    printed = run.stdout + run.stderr
    assert run.returncode == 0, printed
    shutil.rmtree(sample / "data", ignore_errors=True)
    for name, digits in re.findall(r"FILE (\S+) ([0-9a-f]*) END", printed):
        # The server makes these again. Two only reserve disk space, and the other is a key.
        if name.endswith(("room", "repeats")):
            continue
        (sample / name).parent.mkdir(parents=True, exist_ok=True)
        (sample / name).write_bytes(bytes.fromhex(digits))

if len(sys.argv) != 2 or sys.argv[1] not in COMMITS:
    sys.exit(f"usage: record.py {' | '.join(COMMITS)}")
record(pathlib.Path(__file__).resolve().parent / sys.argv[1], COMMITS[sys.argv[1]])
