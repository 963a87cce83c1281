#!/usr/bin/env python3
"""Takes the built server through a real cutoff, under load.

500 members each follow 50 topics, ask for the longest edition and write a full day's quota of
posts, so every edition is chosen from 50,000. The posts that get the places have the longest body
and the longest comment. It waits for the real clock, for up to 35 minutes.

    slow/cutoff.py PROGRAM [PORT]
"""
import http.client
import json
import os
import subprocess
import sys
import tempfile
import time
from concurrent.futures import ThreadPoolExecutor
from datetime import datetime

MEMBERS, TOPICS, POSTS_EACH, LENGTH = 500, 50, 100, 100
DISCUSSED_WRITERS = 3  # Their posts are enough to fill any topic's places.
BODY, COMMENT, EXCERPT = "😀" * 10_000, "😀" * 2_000, "😀" * 139 + "…"
SECONDS_TO_LOAD = 180
PASSWORD = "a long password"
PORT = int(sys.argv[2]) if len(sys.argv) > 2 else 8097


class Member:
    def __init__(self, route, name):
        self.headers = {"content-type": "application/json"}
        token = self.call("POST", route, {"name": name, "password": PASSWORD})["token"]
        self.headers["authorization"] = f"Bearer {token}"

    def call(self, method, path, body=None):
        connection = http.client.HTTPConnection("127.0.0.1", PORT, timeout=60)
        connection.request(method, path, body and json.dumps(body), self.headers)
        reply = connection.getresponse()
        text = reply.read()
        connection.close()
        assert reply.status < 300, (method, path, reply.status, text)
        return json.loads(text)


def soonest_cutoff(after):
    """Returns the first time that's on the hour in one of three zones, and a schedule for it."""
    choices = []
    for zone, minutes in [("UTC", 0), ("Asia/Kolkata", 330), ("Asia/Kathmandu", 345)]:
        local_hours = int(after + minutes * 60) // 3600 + 1
        schedule = {"repeat": "daily", "hour": local_hours % 24, "time_zone": zone}
        choices.append((local_hours * 3600 - minutes * 60, schedule))
    return min(choices, key=lambda choice: choice[0])


def run(pool):
    admin = Member("/login", "root")
    topics = [f"topic-{i}" for i in range(TOPICS)]
    for topic in topics:
        admin.call("POST", "/topics", {"name": topic})
    members = list(pool.map(lambda i: Member("/join", f"member{i}"), range(MEMBERS)))

    cutoff, schedule = soonest_cutoff(time.time() + SECONDS_TO_LOAD)
    interests = [{"topic": topic, "weight": i + 1} for i, topic in enumerate(topics)]
    wanted = {"topics": interests, "length": LENGTH, "schedule": schedule}
    list(pool.map(lambda member: member.call("PUT", "/subscription", wanted), members))

    def write_posts(member):
        is_discussed = member in members[:DISCUSSED_WRITERS]
        post = {"title": "x" * 200, "body": BODY if is_discussed else ""}
        for i in range(POSTS_EACH):
            post_id = member.call("POST", f"/topics/{topics[i % TOPICS]}/posts", post)["id"]
            if is_discussed:
                admin.call("POST", f"/posts/{post_id}/comments", {"text": COMMENT})

    list(pool.map(write_posts, members))
    assert time.time() < cutoff, "the posts weren't written in time"
    print(f"waiting {cutoff - time.time():.0f} s for the cutoff", flush=True)
    time.sleep(cutoff - time.time())

    latest = cutoff
    for member in members:
        while not member.call("GET", "/editions")["items"]:
            assert time.time() < cutoff + 300, "an edition is five minutes late"
            time.sleep(0.5)
        edition = member.call("GET", "/editions/1")
        items = [item for section in edition["sections"] for item in section["items"]]
        for item in items:
            assert item["excerpt"] == EXCERPT
            assert item["latest_comment"] == {"writer": "root", "excerpt": EXCERPT}
        posts = {item["post"] for item in items}
        assert len(posts) == LENGTH and edition["left_out"] == MEMBERS * POSTS_EACH - LENGTH
        issued_at = datetime.fromisoformat(edition["issued_at"].replace("Z", "+00:00"))
        latest = max(latest, issued_at.timestamp())
    print(f"{MEMBERS} editions were issued within {latest - cutoff:.1f} s of the cutoff")


with tempfile.TemporaryDirectory() as folder, ThreadPoolExecutor(8) as pool:
    settings = {"PORT": str(PORT), "DATA": folder, "ADMIN_NAME": "root", "ADMIN_PASSWORD": PASSWORD}
    server = subprocess.Popen([sys.argv[1]], env=os.environ | settings, stdout=subprocess.PIPE)
    try:
        server.stdout.readline()  # It prints a line once it's ready.
        run(pool)
    finally:
        server.terminate()
        server.wait()
