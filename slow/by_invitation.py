#!/usr/bin/env python3
"""Releases a copy of the last commit with open joining turned off, and tries that release.

The gate only tests the setting that's committed. This runs every test and script with the other.
"""
import os, pathlib, socket, subprocess, sys, tempfile, urllib.error

PROJECT = pathlib.Path(__file__).resolve().parent.parent
sys.path.insert(0, str(PROJECT / "test"))
from served import PASSWORD, Person, play


def only_the_invited(asker, adviser):
    try:
        Person().call("account/join", name="X", email="x@elsewhere.example", password=PASSWORD)
    except urllib.error.HTTPError as refusal:
        assert "You need an invitation to join." in refusal.read().decode()
    else:
        raise AssertionError("a stranger was offered a code")

    id = asker.call("conversations/ask", subject="Pay", message="When is it?")
    assert [row["id"] for row in adviser.call("inbox/desk")] == [id]


def free_port():
    with socket.socket() as listener:
        listener.bind(("127.0.0.1", 0))
        return listener.getsockname()[1]


with tempfile.TemporaryDirectory() as copy:
    subprocess.run(["git", "clone", "--quiet", PROJECT, copy], check=True)
    setting = pathlib.Path(copy, "share/joining.stet")
    setting.write_text(setting.read_text().replace("anyone_may_join = true", "anyone_may_join = false"))
    subprocess.run("stet release --verify --target x86_64-linux-gnu --scripts".split(), cwd=copy, check=True)

    port = free_port()
    os.environ |= {"PROGRAM": f"{copy}/out/main", "PORT": str(port), "URL": f"http://127.0.0.1:{port}"}
    play(only_the_invited)
