// Which command lines are refused.
import server/scenarios { CommandResult, checkpoint, run_command, write_file }
import ./helpers {
  basin_digest, expect_no_mail, isopach, monday, nothing_changed, refused, with_tool,
}

with scenarios

fn given_twice(option: Str) -> CommandResult { refused("{option} was given twice (see --help)") }

// Each option that takes a value, with two good ones. Any other option is a switch.
const values: Map<Text, List<Text>> = Map.of_pairs([
  ("--tolerance", ["0", "12000"]),
  ("--from", ["field@example.com", "ann@example.com"]),
  ("--to", ["geo@example.com", "ann@example.com"]),
  ("--match", ["place", "label"]),
  ("--units", ["m2", "cm2"]),
])

// They're read from the help, so an option that's added later is tried too.
fn listed_options() -> List<Text> {
  help = run_command("--help").stdout.lines().filter(line => line.starts_with("  --"))
  options = help.map(line => "{line.trim().cut(' ').0}")
  expect options.has("--to") and options.has("--dry-run")
  options
}

fn uses_of(option: Str) -> List<Text> {
  choices = values.get(option) else return [option]
  choices.map(value => "{option} {value}")
}

fn once_each(options: [Text]) -> Text { options.map(option => uses_of(option)[0]).join(" ") }

test "a bad address is refused even on a quiet day" {
  with_tool(() => {
    arguments = "mon mon --tolerance 0 --from field@example.com --to geo"
    result = run_command(arguments + each("", " --dry-run"))
    expect result.exit_code == 2 and result.stdout == ""
    expect result.stderr.contains("--to") and result.stderr.contains("must be an address")
  })
}

test "the tolerance has to be given, in whole square centimetres" {
  with_tool(() => {
    result = isopach("mon tue" + each("", " --tolerance -1", " --tolerance 0.5", " --tolerance 5%"))
    expect result.exit_code == 2 and result.stdout == "" and result.stderr.contains("--tolerance")
  })
}

test "any other way of matching, or any other units, are refused" {
  (option, wrong): (Text, List<Text>) =
    each(("--match", ["nearest", "Place", "p", ""]), ("--units", ["ha", "M2", "m", "m²", ""]))
  with_tool(() => {
    for value in wrong {
      result = isopach("mon tue --tolerance 10000 --dry-run {option} {value}")
      expect result.exit_code == 2 and result.stdout == "" and result.stderr.contains(option)
    }
  })
}

test "each option may be given once" {
  with_tool(() => {
    since = checkpoint()
    expect run_command("mon tue {once_each(listed_options())}").exit_code == 0
    expect isopach("mon tue --tolerance 11999 --dry-run --local-relay")
      == CommandResult { stdout: basin_digest }
    expect_no_mail(since)
  })
}

test "no option is accepted twice, with the same value or another, and nothing is sent" {
  (days, is_dry_run) = (each("mon tue", "mon mon"), each(true, false))
  with_tool(() => {
    since = checkpoint()
    options = listed_options()

    // Beside the repeated option, a dry run has all the others, and a real one just those it needs.
    given: List<Text> = if is_dry_run { options } else { ["--tolerance", "--from", "--to"] }
    for option in options {
      rest = "{days} {once_each(given.filter(other => other != option))}"
      for first in uses_of(option) {
        for second in uses_of(option) {
          expect run_command("{rest} {first} {second}") == given_twice(option)
          expect run_command("{first.replace(" ", "=")} {rest} {second}") == given_twice(option)
        }
      }
    }

    expect_no_mail(since)
  })
}

test "a value or a file's name that comes twice isn't taken for a repeated switch" {
  with_tool(() => {
    write_file("--dry-run", monday)
    options = "--tolerance 0 --from geo@example.com --to geo@example.com --dry-run"
    expect run_command("{options} -- --dry-run --dry-run") == nothing_changed
  })
}
