#!/usr/bin/env python3
"""Records the data that src/backfill.tests opens, on the last commit that couldn't hide anything.

Run this only if the sample has to change.
"""
import pathlib
import runpy

COMMIT = "abb4b35"

SCENE = """
import codec
import io
import server/scenarios
import ./scenes { admin_with_topics, comment_on, sign_up, subscribe, with_server, write_post }

with scenarios

fn record(name: Str, bytes: [u8]) { trace("FILE {name} {codec.hex(bytes)} END") }

test "record" {
  with_server(() => {
    _ = admin_with_topics(["news", "art"])
    (ann, bob, cyd, eve) = (sign_up("ann"), sign_up("bob"), sign_up("cyd"), sign_up("eve"))
    subscribe(ann, [("news", 1)], 2)
    e = write_post(eve, "news", "E")
    _ = write_post(bob, "news", "A")
    comment_on(write_post(bob, "news", "B"), eve)
    comment_on(e, cyd)

    // Ann doesn't follow art.
    art = write_post(bob, "art", "Art")
    for member in [cyd, bob, cyd, eve] { comment_on(art, member) }

    scenarios.send_sigterm()
    for name in io.list_names("data") {
      if scenarios.read_file_bytes("data/{name}") is some(bytes) { record("data/{name}", bytes) }
    }

    for name in io.list_names("data/store") {
      record("data/store/{name}", io.read("data/store/{name}"))
    }
  })
}
"""

here = pathlib.Path(__file__).resolve().parent
runpy.run_path(str(here.parent / "first-version/record.py"))["record"](here, COMMIT, SCENE)
