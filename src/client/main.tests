// Runs the client and the server together, on different machines.
import server/scenarios {
  CommandResult, HostProcess, close, host, kill, listen_at, start_command, wait, write_bytes,
}
import /src/main as server

with scenarios

fn with_server(scenario: fn()) {
  settings: [Str] = ["--listen", "0.0.0.0:8090", "--data", "data", "--test", "ecoli=8h"]
  scenarios.run(server.main, settings: settings, other_programs: _ => main(), scenario)
}

fn client(arguments: Str, input: Str = "") -> CommandResult {
  host("desk").run_command("--server server:8090 {arguments}", input: input, program: "client")
}

fn start_waiting() -> HostProcess {
  host("bench").start_command("--server server:8090 next ecoli 8 ana", program: "client")
}

const cooler = """
  sample E1 ecoli 2027-03-01T07:00:00Z

  sample E2 ecoli 2027-02-28T07:00:00Z
  blank B1 ecoli 2027-03-01T08:00:00Z
  """

test "an analyst waits for a batch, returns it, and runs the next" {
  with_server(() => {
    analyst = start_waiting()
    wait(5m, jumps: 5)
    expect analyst.exit_code() is none

    expect client("receive", input: cooler).exit_code == 0
    expect analyst.wait_for_exit(1s) == 0
    expect analyst.stdout() == """
      batch 1 ecoli ana expires 2027-03-01T15:00:00Z
      1 blank B1 expires 2027-03-01T16:00:00Z
      2 sample E1 expires 2027-03-01T15:00:00Z
      3 duplicate E1 expires 2027-03-01T15:00:00Z

      """
    expect client("show 1").stdout == analyst.stdout()

    expect client("return 1 ana").stdout == client("pending").stdout
    expect client("next ecoli 3 ben").exit_code == 0
    expect client("batches").stdout == "batch 2 ecoli ben expires 2027-03-01T15:00:00Z\n"
    started = client("start 2 ben").stdout
    expect started.starts_with("batch 2 ecoli ben started 2027-03-01T09:05:")
    expect started == client("show 2").stdout
    expect client("done 2 ben") == CommandResult {}

    expect client("lapsed").stdout == "sample E2 ecoli lapsed 2027-02-28T15:00:00Z\n"
    expect client("clear E2") == CommandResult {}
    expect client("trace E2").stdout == "sample E2 ecoli cleared deadline 2027-02-28T15:00:00Z\n"
  })
}

test "a bottle is reported broken, once" {
  with_server(() => {
    expect client("receive", input: cooler).exit_code == 0
    expect client("broken E1") == CommandResult {}
    expect client("trace E1").stdout == "sample E1 ecoli broken deadline 2027-03-01T15:00:00Z\n"

    again = client("broken E1")
    expect again.exit_code == 1 and again.stderr.contains("too_late")
  })
}

test "a label that reads as an option can be given after --" {
  with_server(() => {
    expect client("receive", input: "sample -S1 ecoli 2020-01-01T00:00:00Z").exit_code == 0
    expect client("trace -S1").exit_code == 2
    expect client("clear -- -S1") == CommandResult {}
    expect client("trace -- -S1").stdout
      == "sample -S1 ecoli cleared deadline 2020-01-01T08:00:00Z\n"
  })
}

test "a refusal or a bad line is reported, and enters nothing" {
  with_server(() => {
    refused = client("done 7 ana")
    expect refused.exit_code == 1 and refused.stderr.contains("batch 7 isn't out")

    mistyped = client("receive", input: "{cooler}\nsample E3 ecoli yesterday")
    expect mistyped.exit_code == 1 and mistyped.stderr.contains("line 5 should be")
    expect client("receive").exit_code == 1
    expect client("next ecoli 2 ana").exit_code == 2
    expect client("pending") == CommandResult {}
  })
}

test "an analyst whose connection is lost is told to look for the batch" {
  with_server(() => {
    analyst = start_waiting()
    wait(1s)
    kill()
    expect analyst.wait_for_exit(5s) == 1
    expect analyst.stdout() == "" and analyst.stderr().contains("use `batches`")
  })
}

test "no part of a batch is printed unless all of it arrives" {
  scenarios.run(main, autostart: false, () => {
    listen_at("server", 7400)
    analyst = start_command("--server 127.0.0.1:7400 next ecoli 3 ana")
    expect write_bytes("server", "", 1s).bytes() == "next ecoli 3 ana\n"

    reply = """
      OK 4
      batch 1 ecoli ana expires 2027-03-01T15:00:00Z
      1 blank B1 expires 2027-03-01T16:00:00Z
      2 sample E1 expires 2027-03-01T15:00:00Z

      """
    _ = write_bytes("server", reply + each("", "3 duplicate E"), 1s)
    close("server")
    expect analyst.wait_for_exit(5s) == 1
    expect analyst.stdout() == "" and analyst.stderr().contains("use `batches`")
  })
}
