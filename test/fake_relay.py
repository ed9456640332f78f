"""A small SMTP relay on this machine, for the scripts that have the built program send its mail."""
import email
import email.policy
import socket
import subprocess
import threading

import isopach


class Relay:
    """Takes one connection. `commands` holds (was it encrypted, line), and `mail` the mail's lines."""

    def __init__(self, recipient_reply="250 ok", final_reply="250 ok", tls=None, login_reply="235 ok"):
        self.recipient_reply, self.final_reply = recipient_reply, final_reply
        self.tls, self.login_reply = tls, login_reply
        self.commands, self.mail = [], []

    def serve(self, server):
        connection, _ = server.accept()
        with connection:
            connection.sendall(b"220 ready\r\n")
            if not self.converse(connection, is_encrypted=False):
                return
            try:
                secured = self.tls.wrap_socket(connection, server_side=True)
            except OSError:  # The program refused the certificate.
                return
            with secured:
                self.converse(secured, is_encrypted=True)

    def converse(self, connection, is_encrypted):
        """Returns true if the program asked to start TLS."""
        def reply(text):
            connection.sendall(text.encode() + b"\r\n")

        # A login is offered without TLS too, to show that the program doesn't take it up.
        starttls = "250-STARTTLS\r\n" if self.tls and not is_encrypted else ""
        replies = {b"EHLO": f"250-hello\r\n{starttls}250 AUTH PLAIN", b"STARTTLS": "220 go on",
                   b"AUTH": self.login_reply, b"RCPT": self.recipient_reply, b"DATA": "354 go on"}
        with connection.makefile("rb") as stream:
            for command in stream:
                self.commands.append((is_encrypted, command.strip()))
                verb = command.split()[0].upper()
                if verb == b"QUIT":
                    return False
                reply(replies.get(verb, "250 ok"))
                if verb == b"STARTTLS":
                    return True
                if verb != b"DATA":
                    continue
                for line in stream:
                    if line == b".\r\n":
                        break
                    self.mail.append(line)
                if self.final_reply is None:
                    return False
                reply(self.final_reply)
        return False


def run_with_relay(previous, current, flags=("--local-relay",), settings=None,
                   stdout=subprocess.PIPE, stderr=subprocess.PIPE, **behaviour):
    """Returns the finished process, and the relay that it spoke to."""
    isopach.write_days(previous, current)
    relay = Relay(**behaviour)
    with socket.create_server(("127.0.0.1", 0)) as server:
        thread = threading.Thread(target=relay.serve, args=[server], daemon=True)
        thread.start()
        settings = {"SMTP": f"127.0.0.1:{server.getsockname()[1]}", **(settings or {})}
        result = isopach.compare(*flags, tolerance=100, settings=settings, timeout=120,
                                 stdout=stdout, stderr=stderr)
        thread.join(timeout=10)
    return result, relay


def delivered_text(previous, current, flags=()):
    result, relay = run_with_relay(previous, current, ("--local-relay", *flags))
    lines = relay.mail
    assert (result.returncode, result.stderr) == (0, ""), result
    assert all(len(line) < 998 and line.endswith(b"\r\n") for line in lines)
    unstuffed = b"".join(line.removeprefix(b".") for line in lines)
    text = email.message_from_bytes(unstuffed, policy=email.policy.default).get_content()
    assert all(len(line.encode()) < 998 for line in text.splitlines())
    return text.replace("\r\n", "\n")
