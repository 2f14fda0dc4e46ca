// Starts the server on folders that were written by the last build that kept no records.
import codec
import server/scenarios { start, write_file }
import ./main
import ./scene { delivery, next_batch, send, settings }

with scenarios

// That build was sent these, with every bottle for ecoli:
// - the blanks B1 and B2 and the samples S1 and S2, which expire at 15:00
// - `next ecoli 3 ana`, `done 1 ana` and `next ecoli 3 ana`
// - the samples S3 and S4, which had lapsed, and S5, which expires at 15:00
// - `clear S3`, and then `clear S2` and `done 2 ben`, which it refused
// A file is in base64, without the zeros that pad it to its size.
data OldFile { size: Size, lines: List<Text> }

// It was then stopped by SIGTERM, so these have a snapshot.
const stopped: List<OldFile> = [
  OldFile {
    size: 64,
    lines: [
      "Ci0tLS0tLS0tLS0tLS0tLS0tLS0tLS0tLS0tLS0tLS0tLS0tLS0tLS0tLS0tLS0tLS0tLS0tLS0tLS0tLS0tCg==",
    ],
  },
  OldFile {
    size: 278,
    lines: [
      "CgoKCgoKCgoKCgoKCgoKCgoKCgoKCgoKCgoKCgoKCgoKCgoKCgoKCgoKCgoKCjIzNDAzOTcyMTcgIzIgMjc4Cgoy",
      "NjM5NTQwMjYgMCBSwefVAsEd8UJTMcEd8UJCMcEd8UJTM8L4xQKEu2Ouc5qvUtiDyTOuQDXeA0NhbmFFZWNvbGmE",
      "UDs13mrhDfnArnNFZWNvbGlCQjIeANx9RaZoBqEEUDs13mrhDfnARBRFZWNvbGlCUzIeANx9RaZoBh5KaSxyemQG",
      "wYPmhFA7Nd5q4Q35wEQURWVjb2xpQlM1HgDcfUWmaAbBfAiEUDs13mrhDfnARBRFZWNvbGlCUzQeAMCaRP9LBgoK",
      "MjE4NDIxMzQ5NiAxIAo=",
    ],
  },
]

// It was then killed, so these have a log of its commands.
const killed: List<OldFile> = [
  OldFile {
    size: 69_632,
    lines: [
      "CjIxODQyMTM0OTYgMSAKCjQxMzgyNDI0MjYgMTUgUsHn1QAKCjM0ODU1MTQ4OTggMzYgVGJ1aWxkfSlAoQGhkrkK",
      "CjEwOTQzMDE2OTMgMzYgQ8F1OKQEUDs13mrhDfnArnNFZWNvbGlCQjEeANx9RaZoBsCuc0VlY29saUJCMh4A3H1F",
      "pmgGwEQURWVjb2xpQlMxHgDcfUWmaAbARBRFZWNvbGlCUzIeANx9RaZoBgoKMzU5OTUzOTc1MyAxNzYgQ8I+hIPJ",
      "M65ANd4DQ2FuYUVlY29saR6chC1yemQGCgo4NzQ2MzAxNDAgMjIzIEPCWcwBQ2FuYQoKNjQ4MTgxODA4IDI0OCBD",
      "wj6Eg8kzrkA13gNDYW5hRWVjb2xpHjCGLXJ6ZAYKCjI0NDY4NTIyOCAyOTQgQ8F1OKMEUDs13mrhDfnARBRFZWNv",
      "bGlCUzMeAMCaRP9LBsBEFEVlY29saUJTNB4AwJpE/0sGwEQURWVjb2xpQlM1HgDcfUWmaAYKCjQxNjE3ODA0MzYg",
      "Mzg0IEPBAzUeQIctcnpkBgoKMzA3Mzg4MDc3OSAzODQgQ8JMTkJTMx5phy1yemQGCgo0NTY0MDkyNjYgNDQ1IEbC",
      "TE5CUzIeKYgtcnpkBgoKMzY5MjYzNjMwMCA0NzYgRsJZzAJDYmVuCg==",
    ],
  },
  OldFile {
    size: 64,
    lines: [
      "Ci0tLS0tLS0tLS0tLS0tLS0tLS0tLS0tLS0tLS0tLS0tLS0tLS0tLS0tLS0tLS0tLS0tLS0tLS0tLS0tLS0tCg==",
    ],
  },
]

fn with_old_data(scenario: fn()) {
  scenarios.run(main.main, autostart: false, settings: settings, () => {
    was_killed = each(false, true)
    for index, file in (if was_killed { killed } else { stopped }) {
      var contents = codec.from_base64(file.lines.join("")) else panic("that's valid base64")
      contents.grow_to(file.size, 0)
      write_file("data/state_machine.{index}", contents)
    }

    start(if was_killed { ["DATA_NEW_RULES=1"] } else { [] })
    scenario()
  })
}

test "old data opens with nothing lost, and its batch that's out is unstarted" {
  with_old_data(() => {
    expect send("desk", "pending") == ["OK 1", "sample S5 ecoli expires 2027-03-01T15:00:00Z"]
    expect send("desk", "lapsed") == ["OK 1", "sample S4 ecoli lapsed 2026-03-02T00:00:00Z"]
    expect send("desk", "batches") == ["OK 1", "batch 2 ecoli ana expires 2027-03-01T15:00:00Z"]
    for label in ["B1", "S1", "S3"] {
      expect send("desk", delivery(["sample {label} ecoli 08:00"]))
        == ["ERR label_in_use another bottle has the label {label}"]
      expect send("desk", "trace {label}") == ["OK 1", "{label} unrecorded"]
    }

    expect send("desk", "trace S2")[1] == "sample S2 ecoli out deadline 2027-03-01T15:00:00Z"
    expect send("ana", "start 2 ana")[1].starts_with("batch 2 ecoli ana started ")
    expect send("desk", delivery(["blank B3 ecoli 08:00"]))[0] == "OK 1"
    expect next_batch("ben") == "3: B3 S5 S5"
  })
}

test "an old bottle that's finished or cleared from now on leaves a record" {
  with_old_data(() => {
    expect send("ana", "done 2 ana") == ["OK 0"]
    expect send("ana", "clear S4") == ["OK 0"]
    start([])
    expect send("desk", "trace S2")[..2]
      == ["OK 5", "sample S2 ecoli run deadline 2027-03-01T15:00:00Z"]
    expect send("desk", "trace S4")
      == ["OK 1", "sample S4 ecoli cleared deadline 2026-03-02T00:00:00Z"]
    expect send("desk", "trace S1") == ["OK 1", "S1 unrecorded"]
  })
}
