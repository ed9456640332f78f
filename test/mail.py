#!/usr/bin/env python3
"""Runs the built program against a small SMTP relay, and checks the bytes that arrive there."""
import base64
import os
import ssl
import subprocess

from fake_relay import delivered_text, run_with_relay
from rings import ring


def certificate(name):
    """Makes a self-signed certificate for this machine in NAME.pem, and returns a server's TLS."""
    subprocess.run(
        ["openssl", "req", "-x509", "-newkey", "ec", "-pkeyopt", "ec_paramgen_curve:P-256", "-nodes",
         "-days", "2", "-subj", f"/CN={name}", "-addext", "subjectAltName=IP:127.0.0.1",
         "-addext", "basicConstraints=critical,CA:FALSE", "-keyout", f"{name}.key", "-out", f"{name}.pem"],
        check=True, capture_output=True)
    tls = ssl.SSLContext(ssl.PROTOCOL_TLS_SERVER)
    tls.load_cert_chain(f"{name}.pem", f"{name}.key")
    return tls


def log_in(**behaviour):
    settings = {"SMTP_LOGIN": "field@example.com:p@ss:word@127.0.0.1",
                "SSL_CERT_FILE": os.path.abspath("trusted.pem")}
    return run_with_relay([], [ring("A", 5000, 30)], flags=(), settings=settings, **behaviour)


def test_long_notes_arrive_whole():
    note = "Fibrous peat over grey clay. " * 400 + "泥炭" * 3000 + "x" * 5000 + "\n.\nThe end."
    text = delivered_text([], [ring("é" * 2000, 5000, 300, note)])
    rows = text.split("  Note:\n")[1].splitlines()
    assert "".join(row[4:] for row in rows) == note.replace("\n", "")


def test_failures_are_reported():
    not_sent = "the digest wasn't sent: "
    for arguments, code, message, was_given in [
        ({"recipient_reply": "550 no such user"}, 1, not_sent + "the relay answered 550 no such user", False),
        ({"final_reply": "451 try later"}, 1, not_sent + "the relay answered 451 try later", True),
        ({"final_reply": None}, 3, "the relay didn't confirm the digest, so it may or may not arrive", True),
        ({"flags": ()}, 1, not_sent + "the relay doesn't offer TLS, or doesn't take a password login", False),
    ]:
        result, relay = run_with_relay([], [ring("A", 5000, 30)], **arguments)
        assert (result.returncode, result.stdout, result.stderr) == (code, "", f"isopach: {message}\n"), result
        assert bool(relay.mail) == was_given, arguments


def test_a_login_is_only_sent_over_trusted_tls():
    trusted, unknown = certificate("trusted"), certificate("unknown")
    hello = (False, b"EHLO example.com")
    signing_in = [hello, (False, b"STARTTLS"), (True, b"EHLO example.com"),
                  (True, b"AUTH PLAIN " + base64.b64encode(b"\0field@example.com\0p@ss:word"))]

    result, relay = log_in(tls=trusted)
    assert (result.returncode, result.stderr) == (0, ""), result
    assert relay.commands[:7] == signing_in + [
        (True, b"MAIL FROM:<field@example.com>"), (True, b"RCPT TO:<geo@example.com>"), (True, b"DATA"),
    ], relay.commands
    assert b'50 cm "A" appeared\r\n' in relay.mail

    for behaviour, commands, reason in [
        ({"tls": trusted, "login_reply": "535 p@ss:word is wrong"}, signing_in,
         "the relay answered 535 to the login in SMTP_LOGIN"),
        ({"tls": unknown}, signing_in[:2], "couldn't connect to the relay: the peer's certificate isn't trusted"),
        ({}, [hello], "the relay doesn't offer TLS, or doesn't take a password login"),
    ]:
        result, relay = log_in(**behaviour)
        assert [each for each in relay.commands if each[1] != b"QUIT"] == commands, relay.commands
        assert (result.returncode, result.stdout) == (1, ""), result
        assert result.stderr.splitlines()[-1] == f"isopach: the digest wasn't sent: {reason}", result
        assert "p@ss" not in result.stderr, result


test_long_notes_arrive_whole()
test_failures_are_reported()
test_a_login_is_only_sent_over_trusted_tls()
