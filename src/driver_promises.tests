// Promises P4 and P7, on random lines through the real driver.
import random
import server/scenarios { run_command }
import ./main { with_driver }
import ./model_driver
import ./random_changes { all_names, random_input }
import ./refusal { Word }

// Returns what the driver printed.
fn check_against_model(seed: u32, line_count: Size) -> Text {
  var rng = random.new(seed)
  input = random_input(edit rng, line_count)
  expected = model_driver.run(input)
  with_driver(() => {
    actual = run_command("", input: input)
    expect actual.stdout == expected.stdout
    expect actual.stderr == expected.stderr
    expect actual.exit_code == expected.exit_code
  })

  expected.stdout
}

test "the driver writes what the model does, for random lines" (seed: u32) with scenarios {
  set_time_limit(120s)
  _ = check_against_model(seed, each(2, 150))
}

test "a long random input meets every refusal, and many readings" with scenarios {
  set_time_limit(120s)
  lines = check_against_model(1, 6000).lines()
  expect Word.all.all(word => lines.any(line => line.starts_with("error {word.text}")))
  expect lines.count(line => line.ends_with(" raw")) > 100
  expect lines.count(line => line.ends_with(" wasted")) > 100
}

// Returns what the driver prints for `queries`, once it has read `input`.
fn printed_after(input: Str, queries: Str) -> Text {
  before = run_command("", input: "{input}\n").stdout
  run_command("", input: "{input}\n{queries}").stdout[before.size..]
}

test "any saved dump loads cleanly, and only a whole one is answered by end" (seed: u32)
    with scenarios {
  set_time_limit(120s)
  var rng = random.new(seed)
  input = random_input(edit rng, 150)
  queries = "dump\norders\nloose\n{all_names.map(name => "get {name}\nmembers {name}\n").join("")}"
  with_driver(() => {
    saved = printed_after(input, "dump")
    loaded = run_command("", input: saved)
    expect loaded.exit_code == 0 and loaded.stderr == "" and loaded.stdout.lines().last() == "end"
    expect printed_after(saved, queries) == printed_after(input, queries)

    // The last line end may be lost, but no more.
    for size in [saved.size - 2, rng.below(saved.size - 1)] {
      expect not run_command("", input: saved[..size]).stdout.lines().has("end")
    }
  })
}
