#!/usr/bin/env python3
"""Runs the built program against a small SMTP relay, and checks the bytes that arrive there."""
import base64
import decimal
import email
import email.policy
import math
import os
import socket
import ssl
import subprocess
import threading

import isopach


class Relay:
    """Takes one connection. `commands` holds (was it encrypted, line), and `mail` the mail's lines."""

    def __init__(self, recipient_reply="250 ok", final_reply="250 ok", tls=None, login_reply="235 ok"):
        self.recipient_reply, self.final_reply = recipient_reply, final_reply
        self.tls, self.login_reply = tls, login_reply
        self.commands, self.mail = [], []

    def serve(self, server):
        connection, _ = server.accept()
        with connection:
            connection.sendall(b"220 ready\r\n")
            if not self.converse(connection, is_encrypted=False):
                return
            try:
                secured = self.tls.wrap_socket(connection, server_side=True)
            except OSError:  # The program refused the certificate.
                return
            with secured:
                self.converse(secured, is_encrypted=True)

    def converse(self, connection, is_encrypted):
        """Returns true if the program asked to start TLS."""
        def reply(text):
            connection.sendall(text.encode() + b"\r\n")

        # A login is offered without TLS too, to show that the program doesn't take it up.
        starttls = "250-STARTTLS\r\n" if self.tls and not is_encrypted else ""
        replies = {b"EHLO": f"250-hello\r\n{starttls}250 AUTH PLAIN", b"STARTTLS": "220 go on",
                   b"AUTH": self.login_reply, b"RCPT": self.recipient_reply, b"DATA": "354 go on"}
        with connection.makefile("rb") as stream:
            for command in stream:
                self.commands.append((is_encrypted, command.strip()))
                verb = command.split()[0].upper()
                if verb == b"QUIT":
                    return False
                reply(replies.get(verb, "250 ok"))
                if verb == b"STARTTLS":
                    return True
                if verb != b"DATA":
                    continue
                for line in stream:
                    if line == b".\r\n":
                        break
                    self.mail.append(line)
                if self.final_reply is None:
                    return False
                reply(self.final_reply)
        return False


def run(previous, current, flags=("--local-relay",), settings=None,
        stdout=subprocess.PIPE, stderr=subprocess.PIPE, **behaviour):
    """Returns the finished process, and the relay that it spoke to."""
    isopach.write_days(previous, current)
    relay = Relay(**behaviour)
    with socket.create_server(("127.0.0.1", 0)) as server:
        thread = threading.Thread(target=relay.serve, args=[server], daemon=True)
        thread.start()
        settings = {"SMTP": f"127.0.0.1:{server.getsockname()[1]}", **(settings or {})}
        result = isopach.compare(*flags, tolerance=100, settings=settings, timeout=120,
                                 stdout=stdout, stderr=stderr)
        thread.join(timeout=10)
    return result, relay


def delivered_text(previous, current, flags=()):
    result, relay = run(previous, current, ("--local-relay", *flags))
    lines = relay.mail
    assert (result.returncode, result.stderr) == (0, ""), result
    assert all(len(line) < 998 and line.endswith(b"\r\n") for line in lines)
    unstuffed = b"".join(line.removeprefix(b".") for line in lines)
    text = email.message_from_bytes(unstuffed, policy=email.policy.default).get_content()
    assert all(len(line.encode()) < 998 for line in text.splitlines())
    return text.replace("\r\n", "\n")


def ring(label, radius, count, note=""):
    """Returns a wavy contour, at coordinates as large as a real map grid's."""
    vertices = []
    for i in range(count):
        angle = 2 * math.pi * i / count
        reach = radius * (1 + 0.2 * math.sin(9 * angle))
        vertices.append([3_250_000_000 + round(reach * math.cos(angle)),
                         590_000_000 + round(reach * math.sin(angle))])
    return isopach.contour(label, vertices, note)


def area_in_halves(contour):
    """Works the area out from the trapezoids under the edges, in Python's exact integers."""
    points = contour["vertices"]
    return abs(sum((b[0] - a[0]) * (a[1] + b[1]) for a, b in zip(points, points[1:] + points[:1])))


def square_cm(halves):
    return f"{halves // 2:,}{'.5' if halves % 2 else ''} cm²"


def square_metres(halves):
    metres = decimal.Decimal(halves) / 20_000
    return f"{metres:,.2f} m²" if metres == round(metres, 2) else f"{metres:,f} m²"


def test_long_notes_arrive_whole():
    note = "Fibrous peat over grey clay. " * 400 + "泥炭" * 3000 + "x" * 5000 + "\n.\nThe end."
    text = delivered_text([], [ring("é" * 2000, 5000, 300, note)])
    rows = text.split("  Note:\n")[1].splitlines()
    assert "".join(row[4:] for row in rows) == note.replace("\n", "")


def test_a_large_site():
    sizes = [(f"{i:04}", 50_000 + i, 900) for i in range(1000)] + [("huge", 5_000_000, 100_000)]
    previous = [ring(label, radius, count) for label, radius, count in sizes]
    current = [ring(label, radius + 50, count, "Probed again. " * 300) for label, radius, count in sizes]
    for flags, figure in [((), square_cm), (("--units", "m2"), square_metres)]:
        entries = delivered_text(previous, current, flags).split("\n\n")[1:]
        assert len(entries) == len(sizes)
        for entry, before, after in zip(entries, previous, current):
            old, new = area_in_halves(before), area_in_halves(after)
            assert entry.splitlines()[:4] == [
                f'50 cm "{after["label"]}" grew',
                f"  Old area: {figure(old)}",
                f"  New area: {figure(new)}",
                f"  Change:   +{figure(new - old)}",
            ], entry[:200]


def twisted(contour):
    """Swaps two vertices a quarter of the way round from each other, so that the outline crosses."""
    vertices = list(contour["vertices"])
    far = len(vertices) // 4
    vertices[0], vertices[far] = vertices[far], vertices[0]
    return {**contour, "vertices": vertices}


def exported(contour):
    """Writes the same outline from another start, backward, and with numbers such as 300.0."""
    vertices = [[float(x), float(y)] for x, y in reversed(contour["vertices"])]
    return {**contour, "vertices": vertices[7:] + vertices[:8]}


def test_a_large_site_with_crossings():
    sizes = [(f"{i:04}", 30) for i in range(3000)] + [("huge", 100_000), ("é" * 2000, 30)]
    crossed = [twisted(ring(label, 5_000_000, count)) for label, count in sizes]
    result, relay = run(crossed + [ring("A", 5000, 30)], [exported(each) for each in crossed])
    assert (result.returncode, result.stdout) == (0, "Mailed a digest of 1 contour to geo@example.com.\n")
    assert b'50 cm "A" vanished\r\n' in relay.mail
    assert result.stderr.splitlines() == [
        f'isopach: {file}: the contour 50 cm "{label}" crosses itself'
        for file in [isopach.PREVIOUS, isopach.NEW] for label, _ in sizes
    ], result.stderr[-2000:]


def test_failures_are_reported():
    not_sent = "the digest wasn't sent: "
    for arguments, code, message, was_given in [
        ({"recipient_reply": "550 no such user"}, 1, not_sent + "the relay answered 550 no such user", False),
        ({"final_reply": "451 try later"}, 1, not_sent + "the relay answered 451 try later", True),
        ({"final_reply": None}, 3, "the relay didn't confirm the digest, so it may or may not arrive", True),
        ({"flags": ()}, 1, not_sent + "the relay doesn't offer TLS, or doesn't take a password login", False),
    ]:
        result, relay = run([], [ring("A", 5000, 30)], **arguments)
        assert (result.returncode, result.stdout, result.stderr) == (code, "", f"isopach: {message}\n"), result
        assert bool(relay.mail) == was_given, arguments


def closed_pipe():
    reader, writer = os.pipe()
    os.close(reader)
    return open(writer, "w")


def full_disk():
    return open("/dev/full", "w")


def test_lost_output_leaves_the_exit_code_true():
    for open_output in [full_disk, closed_pipe]:
        for streams in [["stdout"], ["stdout", "stderr"]]:
            for arguments, code in [({}, 0), ({"final_reply": "451 later"}, 1), ({"final_reply": None}, 3)]:
                with open_output() as output:
                    result, relay = run([], [ring("A", 5000, 30)], **arguments, **dict.fromkeys(streams, output))
                assert relay.mail and result.returncode == code, (open_output, streams, arguments, result)


def test_a_lost_warning_stops_no_mail():
    for open_output in [full_disk, closed_pipe]:
        with open_output() as output:
            result, relay = run([], [twisted(ring("A", 5000, 30))], stderr=output)
        assert result.returncode == 0 and b'50 cm "A" appeared\r\n' in relay.mail, (open_output, result)


def certificate(name):
    """Makes a self-signed certificate for this machine in NAME.pem, and returns a server's TLS."""
    subprocess.run(
        ["openssl", "req", "-x509", "-newkey", "ec", "-pkeyopt", "ec_paramgen_curve:P-256", "-nodes",
         "-days", "2", "-subj", f"/CN={name}", "-addext", "subjectAltName=IP:127.0.0.1",
         "-addext", "basicConstraints=critical,CA:FALSE", "-keyout", f"{name}.key", "-out", f"{name}.pem"],
        check=True, capture_output=True)
    tls = ssl.SSLContext(ssl.PROTOCOL_TLS_SERVER)
    tls.load_cert_chain(f"{name}.pem", f"{name}.key")
    return tls


def log_in(**behaviour):
    settings = {"SMTP_LOGIN": "field@example.com:p@ss:word@127.0.0.1",
                "SSL_CERT_FILE": os.path.abspath("trusted.pem")}
    return run([], [ring("A", 5000, 30)], flags=(), settings=settings, **behaviour)


def test_a_login_is_only_sent_over_trusted_tls():
    trusted, unknown = certificate("trusted"), certificate("unknown")
    hello = (False, b"EHLO example.com")
    signing_in = [hello, (False, b"STARTTLS"), (True, b"EHLO example.com"),
                  (True, b"AUTH PLAIN " + base64.b64encode(b"\0field@example.com\0p@ss:word"))]

    result, relay = log_in(tls=trusted)
    assert (result.returncode, result.stderr) == (0, ""), result
    assert relay.commands[:7] == signing_in + [
        (True, b"MAIL FROM:<field@example.com>"), (True, b"RCPT TO:<geo@example.com>"), (True, b"DATA"),
    ], relay.commands
    assert b'50 cm "A" appeared\r\n' in relay.mail

    for behaviour, commands, reason in [
        ({"tls": trusted, "login_reply": "535 p@ss:word is wrong"}, signing_in,
         "the relay answered 535 to the login in SMTP_LOGIN"),
        ({"tls": unknown}, signing_in[:2], "couldn't connect to the relay: the peer's certificate isn't trusted"),
        ({}, [hello], "the relay doesn't offer TLS, or doesn't take a password login"),
    ]:
        result, relay = log_in(**behaviour)
        assert [each for each in relay.commands if each[1] != b"QUIT"] == commands, relay.commands
        assert (result.returncode, result.stdout) == (1, ""), result
        assert result.stderr.splitlines()[-1] == f"isopach: the digest wasn't sent: {reason}", result
        assert "p@ss" not in result.stderr, result


test_long_notes_arrive_whole()
test_a_large_site()
test_a_large_site_with_crossings()
test_failures_are_reported()
test_lost_output_leaves_the_exit_code_true()
test_a_lost_warning_stops_no_mail()
test_a_login_is_only_sent_over_trusted_tls()
