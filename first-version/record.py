#!/usr/bin/env python3
"""Records the data that src/upgrade.tests opens, and the replies that were sent for it.

It plays a scene on the last commit that saved debts in whole millionths. A built server won't do,
since a scene can't check its password hashes. Run this only if the sample has to change.
"""
import pathlib
import re
import shutil
import subprocess
import tempfile

COMMIT = "799b643"

SCENE = """
import codec
import io
import server/scenarios
import ./scenes { admin_with_topics, comment_on, sign_up, subscribe, with_server, write_post }

with scenarios

fn record(name: Str, bytes: [u8]) { trace("FILE {name} {codec.hex(bytes)} END") }

test "record" {
  with_server(() => {
    topics = ["news", "art", "sport"]
    root = admin_with_topics(["news", "art", "sport", "alerts"])
    (ann, bo) = (sign_up("ann"), sign_up("bo"))
    subscribe(ann, [("news", 1), ("art", 1), ("sport", 1)], 10)
    subscribe(bo, [("alerts", 1)], 1)

    var ids = Map<Text, Text>()
    for topic in topics {
      for n in 1..=5 { ids["{topic}{n}"] = write_post(root, topic, "{topic}{n}") }
    }

    comment_on(ids["art2"], bo)
    for title in ["alerts1", "alerts2"] {
      expect root.put("/posts/{write_post(root, "alerts", title)}/essential", "").status() == 204
    }

    scenarios.wait(4h)
    record("ann-1.json", ann.get("/editions/1").bytes())
    record("bo-1.json", bo.get("/editions/1").bytes())

    // For Ann's next edition: a discussed leftover, a flag on a post that she's had, and new posts.
    comment_on(ids["news5"], bo)
    expect root.put("/posts/{ids["sport1"]}/essential", "").status() == 204
    for topic in topics {
      for n in 6..=10 { _ = write_post(root, topic, "{topic}{n}") }
    }

    scenarios.send_sigterm()
    for name in io.list_names("data") {
      if scenarios.read_file_bytes("data/{name}") is some(bytes) { record("data/{name}", bytes) }
    }

    for name in io.list_names("data/store") {
      record("data/store/{name}", io.read("data/store/{name}"))
    }
  })
}
"""


def record(here, commit, scene):
    with tempfile.TemporaryDirectory() as old:
        subprocess.run(["git", "clone", "-q", here.parent, old], check=True)
        subprocess.run(["git", "checkout", "-q", commit], cwd=old, check=True)
        pathlib.Path(old, "src/main.tests").write_text(scene)
        command = ["stet", "test", "src/main.tests"]
        run = subprocess.run(command, cwd=old, capture_output=True, text=True)

    printed = run.stdout + run.stderr
    assert run.returncode == 0, printed
    shutil.rmtree(here / "data", ignore_errors=True)
    for name, digits in re.findall(r"FILE (\S+) ([0-9a-f]*) END", printed):
        # The server makes these again. Two only reserve disk space, and the other is a key.
        if name.endswith(("room", "repeats")):
            continue
        (here / name).parent.mkdir(parents=True, exist_ok=True)
        (here / name).write_bytes(bytes.fromhex(digits))


if __name__ == "__main__":
    record(pathlib.Path(__file__).resolve().parent, COMMIT, SCENE)
