#!/usr/bin/env python3
"""Runs the built program against a small SMTP relay, and checks the bytes that arrive there."""
import email
import email.policy
import json
import math
import os
import socket
import subprocess
import threading


def converse(stream, received, recipient_reply, final_reply):
    def reply(text):
        stream.write(text.encode() + b"\r\n")
        stream.flush()

    reply("220 ready")
    for command in stream:
        verb = command[:4].upper()
        if verb == b"QUIT":
            return
        if verb != b"DATA":
            reply(recipient_reply if verb == b"RCPT" else "250 ok")
            continue
        reply("354 go on")
        for line in stream:
            if line == b".\r\n":
                break
            received.append(line)
        if final_reply is None:
            return
        reply(final_reply)


def run(previous, current, flags=("--local-relay",), recipient_reply="250 ok", final_reply="250 ok"):
    """Returns the finished process, and the lines of the mail that the relay was given."""
    for name, contours in [("previous.json", previous), ("new.json", current)]:
        with open(name, "w", encoding="utf-8") as file:
            json.dump({"contours": contours}, file, ensure_ascii=False)

    received = []
    with socket.create_server(("127.0.0.1", 0)) as server:
        def serve():
            connection, _ = server.accept()
            with connection, connection.makefile("rwb") as stream:
                converse(stream, received, recipient_reply, final_reply)

        threading.Thread(target=serve, daemon=True).start()
        result = subprocess.run(
            [os.environ["PROGRAM"], "previous.json", "new.json", "--tolerance", "100",
             "--from", "field@example.com", "--to", "geo@example.com", *flags],
            env={"SMTP": f"127.0.0.1:{server.getsockname()[1]}"},
            capture_output=True, encoding="utf-8", timeout=120)
    return result, received


def delivered_text(previous, current):
    result, lines = run(previous, current)
    assert (result.returncode, result.stderr) == (0, ""), result
    assert all(len(line) < 998 and line.endswith(b"\r\n") for line in lines)
    unstuffed = b"".join(line.removeprefix(b".") for line in lines)
    text = email.message_from_bytes(unstuffed, policy=email.policy.default).get_content()
    assert all(len(line.encode()) < 998 for line in text.splitlines())
    return text.replace("\r\n", "\n")


def ring(label, radius, count, note=""):
    """Returns a wavy contour, at coordinates as large as a real map grid's."""
    vertices = []
    for i in range(count):
        angle = 2 * math.pi * i / count
        reach = radius * (1 + 0.2 * math.sin(9 * angle))
        vertices.append([3_250_000_000 + round(reach * math.cos(angle)),
                         590_000_000 + round(reach * math.sin(angle))])
    return {"level_cm": 50, "label": label, "vertices": vertices, "note": note}


def area_text(contour):
    """Works the area out from the trapezoids under the edges, in Python's exact integers."""
    points = contour["vertices"]
    halves = abs(sum((b[0] - a[0]) * (a[1] + b[1]) for a, b in zip(points, points[1:] + points[:1])))
    return f"{halves // 2:,}{'.5' if halves % 2 else ''} cm²"


def test_long_notes_arrive_whole():
    note = "Fibrous peat over grey clay. " * 400 + "泥炭" * 3000 + "x" * 5000 + "\n.\nThe end."
    text = delivered_text([], [ring("é" * 2000, 5000, 300, note)])
    rows = text.split("  Note:\n")[1].splitlines()
    assert "".join(row[4:] for row in rows) == note.replace("\n", "")


def test_a_large_site():
    sizes = [(f"{i:04}", 50_000 + i, 900) for i in range(1000)] + [("huge", 5_000_000, 100_000)]
    previous = [ring(label, radius, count) for label, radius, count in sizes]
    current = [ring(label, radius + 50, count, "Probed again. " * 300) for label, radius, count in sizes]
    entries = delivered_text(previous, current).split("\n\n")[1:]
    assert len(entries) == len(sizes)
    for entry, before, after in zip(entries, previous, current):
        assert entry.splitlines()[:3] == [
            f'50 cm "{after["label"]}" grew',
            f"  Old area: {area_text(before)}",
            f"  New area: {area_text(after)}",
        ], entry[:200]


def test_failures_are_reported():
    not_sent = "the digest wasn't sent: "
    for arguments, code, message, was_given in [
        ({"recipient_reply": "550 no such user"}, 1, not_sent + "the relay answered 550 no such user", False),
        ({"final_reply": "451 try later"}, 1, not_sent + "the relay answered 451 try later", True),
        ({"final_reply": None}, 3, "the relay didn't confirm the digest, so it may or may not arrive", True),
        ({"flags": ()}, 1, not_sent + "the relay doesn't offer TLS, or doesn't take a password login", False),
    ]:
        result, lines = run([], [ring("A", 5000, 30)], **arguments)
        assert (result.returncode, result.stdout, result.stderr) == (code, "", f"isopach: {message}\n"), result
        assert bool(lines) == was_given, arguments


test_long_notes_arrive_whole()
test_a_large_site()
test_failures_are_reported()
