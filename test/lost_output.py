#!/usr/bin/env python3
"""Checks that a real run's mail and exit code are right even if it can't print."""
import os

from fake_relay import run_with_relay
from rings import ring, twisted


def closed_pipe():
    reader, writer = os.pipe()
    os.close(reader)
    return open(writer, "w")


def full_disk():
    return open("/dev/full", "w")


def test_lost_output_leaves_the_exit_code_true():
    for open_output in [full_disk, closed_pipe]:
        for streams in [["stdout"], ["stdout", "stderr"]]:
            for arguments, code in [({}, 0), ({"final_reply": "451 later"}, 1), ({"final_reply": None}, 3)]:
                with open_output() as output:
                    result, relay = run_with_relay([], [ring("A", 5000, 30)], **arguments,
                                                   **dict.fromkeys(streams, output))
                assert relay.mail and result.returncode == code, (open_output, streams, arguments, result)


def test_a_lost_warning_stops_no_mail():
    for open_output in [full_disk, closed_pipe]:
        with open_output() as output:
            result, relay = run_with_relay([], [twisted(ring("A", 5000, 30))], stderr=output)
        assert result.returncode == 0 and b'50 cm "A" appeared\r\n' in relay.mail, (open_output, result)


test_lost_output_leaves_the_exit_code_true()
test_a_lost_warning_stops_no_mail()
