#!/usr/bin/env python3
"""Records the data that src/look_alikes.tests opens, on the last commit that let any name join.

Run this only if the sample has to change.
"""
import pathlib
import runpy

COMMIT = "096ebc5"

SCENE = """
import codec
import io
import server/scenarios
import ./scenes { admin_with_topics, sign_up, subscribe, with_server, write_post_with_body }

with scenarios

fn record(name: Str, bytes: [u8]) { trace("FILE {name} {codec.hex(bytes)} END") }

test "record" {
  with_server(() => {
    root = admin_with_topics(["news"])
    _ = sign_up("r\\u{43e}\\u{43e}t")

    // Ann is issued an edition while she's suspended, and its one excerpt is "See…".
    subscribe(sign_up("ann"), [("news", 1)], 2)
    scenes.suspend(root, "ann")
    _ = write_post_with_body(root, "news", "A", "See {"x".repeat(200)}")
    scenarios.wait(4h)

    scenarios.send_sigterm()
    for name in io.list_names("data") {
      if scenarios.read_file_bytes("data/{name}") is some(bytes) { record("data/{name}", bytes) }
    }

    for name in io.list_names("data/store") {
      record("data/store/{name}", io.read("data/store/{name}"))
    }
  })
}
"""

here = pathlib.Path(__file__).resolve().parent
runpy.run_path(str(here.parent / "first-version/record.py"))["record"](here, COMMIT, SCENE)
