// What the command does when the relay is down, slow or says something unexpected.
import server/scenarios {
  CommandResult, HostProcess, close, listen_at, set_peer, start_command, write_bytes,
}
import ./helpers { addresses, isopach, mailed, with_settings, with_tool }

with scenarios

const no_greeting =
  "the relay took the connection but didn't greet, and TLS from the start only works on port 465"

const unconfirmed = CommandResult {
  exit_code: 3,
  stderr: "isopach: the relay didn't confirm the digest, so it may or may not arrive\n",
}

fn not_sent(reason: Str) -> CommandResult {
  CommandResult { exit_code: 1, stderr: "isopach: the digest wasn't sent: {reason}\n" }
}

fn broke_off(step: Str) -> CommandResult {
  not_sent("the exchange with the relay broke off at the step \"{step}\"")
}

// Each reply of a good exchange, how long it's waited for, and how the run ends without it.
const exchange: List<(Text, Duration, CommandResult)> = [
  ("220 ready", 60s, not_sent(no_greeting)),
  ("250 hello", 60s, broke_off("hello")),
  ("250 sender ok", 60s, broke_off("sender")),
  ("250 recipient ok", 60s, broke_off("recipients")),
  ("354 go on", 60s, broke_off("data")),
  ("250 queued", 10m, unconfirmed),
]

// Starts a real run, whose relay takes the connection and then says only what the scene has it say.
fn with_slow_relay(scene: fn(HostProcess)) {
  with_settings(["SMTP=localhost:2525"], () => {
    listen_at("relay", 2525)
    scene(start_command("mon tue --tolerance 0 --local-relay {addresses}"))
  })
}

fn say(reply: Str) { _ = write_bytes("relay", "{reply}\r\n", 100ms) }

fn result_within(tool: HostProcess, time: Duration) -> CommandResult? {
  exit_code = try tool.wait_for_exit(time)
  CommandResult { exit_code, stdout: tool.stdout(), stderr: tool.stderr() }
}

test "a relay that's down is reported, and running again sends the digest" {
  with_tool(() => {
    set_peer("smtp", :down)
    expect isopach("mon tue --tolerance 0")
      == not_sent("couldn't connect to the relay: connection refused")

    set_peer("smtp", :ok)
    expect isopach("mon tue --tolerance 0") == mailed
  })
}

test "a relay that never greets is given up after a minute, with what to mend" {
  with_slow_relay(tool => {
    expect result_within(tool, 59s) is none
    expect result_within(tool, 2s) == not_sent(no_greeting)
  })
}

test "a relay that hangs up without greeting gets the same advice" {
  with_slow_relay(tool => {
    _ = write_bytes("relay", "", 10s)
    close("relay")
    expect result_within(tool, 1s) == not_sent(no_greeting)
  })
}

test "a relay that opens with anything but a welcome isn't taken for a silent one" {
  (opening, result) = each(
    ("554 go away", not_sent("the relay answered 554 go away")),
    ("250 ok", broke_off("greeting")),
    ("* OK IMAP ready", broke_off("greeting")),
  )
  with_slow_relay(tool => {
    say(opening)
    expect result_within(tool, 1s) == result
  })
}

test "every reply is waited for as long as README.md says, and no longer" {
  // With none missing, a relay that's only just in time at every step has the digest accepted.
  missing = each(0..=exchange.size)
  with_slow_relay(tool => {
    for step, (reply, limit, without_it) in exchange {
      expect result_within(tool, limit - 1s) is none
      if step == missing {
        expect result_within(tool, 2s) == without_it
        return
      }

      say(reply)
    }

    expect result_within(tool, 1s) == mailed
  })
}

test "a relay that takes 75 seconds to accept the digest gives exit code 0" {
  with_slow_relay(tool => {
    for (reply, _, _) in exchange[..exchange.size - 1] { say(reply) }
    expect result_within(tool, 75s) is none
    say("250 queued")
    expect result_within(tool, 1s) == mailed
  })
}

test "commands that are sent together share a minute for their replies" {
  is_in_time = each(true, false)
  with_slow_relay(tool => {
    say("220 ready")
    say("250-hello\r\n250 PIPELINING")
    expect result_within(tool, 30s) is none
    say("250 sender ok\r\n250 recipient ok")
    expect result_within(tool, 29s) is none
    if is_in_time {
      say("354 go on")
      say("250 queued")
    }

    expect result_within(tool, 2s) == if is_in_time { mailed } else { broke_off("data") }
  })
}
