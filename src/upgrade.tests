// Starts the server on folders that were written by earlier builds.
import codec
import server/scenarios { send_sigterm, start, write_file }
import ./main
import ./scene {
  deliver, delivery, next_batch, refused_start, send, settings, start_with, state_of,
}

with scenarios

// A file is in base64, without the zeros that pad it to its size.
data OldFile { size: Size, lines: List<Text> }

// What a build left after the same requests: a snapshot if it was stopped by SIGTERM, and a log of
// its commands if it was killed.
data OldBuild { snapshot: OldFile, log: OldFile }

// A folder has two files, and this is the one that isn't in use.
const spare = OldFile {
  size: 64,
  lines: [
    "Ci0tLS0tLS0tLS0tLS0tLS0tLS0tLS0tLS0tLS0tLS0tLS0tLS0tLS0tLS0tLS0tLS0tLS0tLS0tLS0tLS0tCg==",
  ],
}

// Starts the server on each of the build's two folders.
fn with_data_from(build: OldBuild, scenario: fn()) {
  scenarios.run(main.main, autostart: false, settings: settings, () => {
    was_killed = each(false, true)
    for index, file in (if was_killed { [build.log, spare] } else { [spare, build.snapshot] }) {
      var contents = codec.from_base64(file.lines.join("")) else panic("that's valid base64")
      contents.grow_to(file.size, 0)
      write_file("data/state_machine.{index}", contents)
    }

    start(if was_killed { ["DATA_NEW_RULES=1"] } else { [] })
    scenario()
  })
}

// The last build that kept no records was sent these, with every bottle for ecoli:
// - the blanks B1 and B2 and the samples S1 and S2, which expire at 15:00
// - `next ecoli 3 ana`, `done 1 ana` and `next ecoli 3 ana`
// - the samples S3 and S4, which had lapsed, and S5, which expires at 15:00
// - `clear S3`, and then `clear S2` and `done 2 ben`, which it refused
const before_records = OldBuild {
  snapshot: OldFile {
    size: 278,
    lines: [
      "CgoKCgoKCgoKCgoKCgoKCgoKCgoKCgoKCgoKCgoKCgoKCgoKCgoKCgoKCgoKCjIzNDAzOTcyMTcgIzIgMjc4Cgoy",
      "NjM5NTQwMjYgMCBSwefVAsEd8UJTMcEd8UJCMcEd8UJTM8L4xQKEu2Ouc5qvUtiDyTOuQDXeA0NhbmFFZWNvbGmE",
      "UDs13mrhDfnArnNFZWNvbGlCQjIeANx9RaZoBqEEUDs13mrhDfnARBRFZWNvbGlCUzIeANx9RaZoBh5KaSxyemQG",
      "wYPmhFA7Nd5q4Q35wEQURWVjb2xpQlM1HgDcfUWmaAbBfAiEUDs13mrhDfnARBRFZWNvbGlCUzQeAMCaRP9LBgoK",
      "MjE4NDIxMzQ5NiAxIAo=",
    ],
  },
  log: OldFile {
    size: 69_632,
    lines: [
      "CjIxODQyMTM0OTYgMSAKCjQxMzgyNDI0MjYgMTUgUsHn1QAKCjM0ODU1MTQ4OTggMzYgVGJ1aWxkfSlAoQGhkrkK",
      "CjEwOTQzMDE2OTMgMzYgQ8F1OKQEUDs13mrhDfnArnNFZWNvbGlCQjEeANx9RaZoBsCuc0VlY29saUJCMh4A3H1F",
      "pmgGwEQURWVjb2xpQlMxHgDcfUWmaAbARBRFZWNvbGlCUzIeANx9RaZoBgoKMzU5OTUzOTc1MyAxNzYgQ8I+hIPJ",
      "M65ANd4DQ2FuYUVlY29saR6chC1yemQGCgo4NzQ2MzAxNDAgMjIzIEPCWcwBQ2FuYQoKNjQ4MTgxODA4IDI0OCBD",
      "wj6Eg8kzrkA13gNDYW5hRWVjb2xpHjCGLXJ6ZAYKCjI0NDY4NTIyOCAyOTQgQ8F1OKMEUDs13mrhDfnARBRFZWNv",
      "bGlCUzMeAMCaRP9LBsBEFEVlY29saUJTNB4AwJpE/0sGwEQURWVjb2xpQlM1HgDcfUWmaAYKCjQxNjE3ODA0MzYg",
      "Mzg0IEPBAzUeQIctcnpkBgoKMzA3Mzg4MDc3OSAzODQgQ8JMTkJTMx5phy1yemQGCgo0NTY0MDkyNjYgNDQ1IEbC",
      "TE5CUzIeKYgtcnpkBgoKMzY5MjYzNjMwMCA0NzYgRsJZzAJDYmVuCg==",
    ],
  },
}

test "old data opens with nothing lost, and its batch that's out is unstarted" {
  with_data_from(before_records, () => {
    expect send("desk", "pending") == ["OK 1", "sample S5 ecoli expires 2027-03-01T15:00:00Z"]
    expect send("desk", "lapsed") == ["OK 1", "sample S4 ecoli lapsed 2026-03-02T00:00:00Z"]
    expect send("desk", "batches") == ["OK 1", "batch 2 ecoli ana expires 2027-03-01T15:00:00Z"]
    for label in ["B1", "S1", "S3"] {
      expect send("desk", delivery(["sample {label} ecoli 08:00"]))
        == ["ERR label_in_use another bottle has the label {label}"]
      expect send("desk", "trace {label}") == ["OK 1", "{label} unrecorded"]
    }

    expect send("desk", "trace S2")[1] == "sample S2 ecoli out deadline 2027-03-01T15:00:00Z"
    expect send("ana", "start 2 ana")[1].starts_with("batch 2 ecoli ana started ")
    deliver(["blank B3 ecoli 08:00"])
    expect next_batch("ben") == "3: B3 S5 S5"
  })
}

test "an old bottle that's finished or cleared from now on leaves a record" {
  with_data_from(before_records, () => {
    expect send("ana", "done 2 ana") == ["OK 0"]
    expect send("ana", "clear S4") == ["OK 0"]
    start([])
    expect send("desk", "trace S2")[..2]
      == ["OK 5", "sample S2 ecoli run deadline 2027-03-01T15:00:00Z"]
    expect send("desk", "trace S4")
      == ["OK 1", "sample S4 ecoli cleared deadline 2026-03-02T00:00:00Z"]
    expect send("desk", "trace S1") == ["OK 1", "S1 unrecorded"]
  })
}

test "it's too late to report a bottle that has no record" {
  with_data_from(before_records, () => {
    expect send("desk", "broken S1") == ["ERR too_late S1 isn't pending or out"]
  })
}

// The last build that had no `broken` was sent these:
// - for ecoli, the blank B1 (12:00) and the samples S1 (10:00) and S2 (11:00)
// - `next ecoli 24 ana`
// - for nitrate, the blanks B2 and B3 and the samples N1 to N3 (15:00), and the lapsed N4 and N5
// - `next nitrate 3 ben`, `done 2 ben`, `next nitrate 3 ben`, `start 3 ben` and `clear N4`
const before_breakage = OldBuild {
  snapshot: OldFile {
    size: 564,
    lines: [
      "CgoKCgoKCgoKCgoKCgoKCgoKCgoKCgoKCgoKCgoKCgoKCgoKCgoKCgoKCgoKCjI3MDgzNzg0NzkgIzIgNTY0Cgox",
      "OTQ5Njg2MDI4IDAgUsHn1QPBGvSEUDs13mrhDfnARBRHbml0cmF0ZUJONB4AwBtq5KIFwgdkAoKCpvjFHvwbT1Z7",
      "ZAaFu2Ouc5qvUtjH24PJM65ANd4DQ2JlbkduaXRyYXRlhFA7Nd5q4Q35wK5zR25pdHJhdGVCQjIeANx9RaZoBqEE",
      "UDs13mrhDfnARBRHbml0cmF0ZUJOMR4A3H1FpmgGHjQbT1Z7ZAYe/BtPVntkBsL4xQGFu2Ouc5qvUtjH24PJM65A",
      "Nd4YGENhbmFFZWNvbGmEUDs13mrhDfnArnNFZWNvbGlCQjEeAPDCwaNoBqIEUDs13mrhDfnARBRFZWNvbGlCUzEe",
      "AKibFKJoBsBEFEVlY29saUJTMh4ATC/romgGHtAZT1Z7ZAbgwvjFA4W7Y65zmq9S2Mfbg8kzrkA13gNDYmVuR25p",
      "dHJhdGWEUDs13mrhDfnArnNHbml0cmF0ZUJCMx4A3H1FpmgGoQRQOzXeauEN+cBEFEduaXRyYXRlQk4yHgDcfUWm",
      "aAYeVBxPVntkBh6lHE9We2QGwYPmhFA7Nd5q4Q35wEQUR25pdHJhdGVCTjMeANx9RaZoBsF8CIRQOzXeauEN+cBE",
      "FEduaXRyYXRlQk41HgDAG2rkogUKCjIxODQyMTM0OTYgMSAK",
    ],
  },
  log: OldFile {
    size: 69_632,
    lines: [
      "CjIxODQyMTM0OTYgMSAKCjQxMzgyNDI0MjYgMTUgUsHn1QAKCjcwOTIwMjE2MCAzNiBUYnVpbGSTPpg791nRhQoK",
      "MjIyMzYxOTMxNCAzNiBDwXU4owRQOzXeauEN+cCuc0VlY29saUJCMR4A8MLBo2gGwEQURWVjb2xpQlMxHgComxSi",
      "aAbARBRFZWNvbGlCUzIeAEwv66JoBgoKMzQ2MjkzNjIyMCAxNTUgQ8I+hIPJM65ANd4YGENhbmFFZWNvbGkeQH1i",
      "VntkBgoKNjM1NjQwNzggMjAzIEPBdTinBFA7Nd5q4Q35wK5zR25pdHJhdGVCQjIeANx9RaZoBsCuc0duaXRyYXRl",
      "QkIzHgDcfUWmaAbARBRHbml0cmF0ZUJOMR4A3H1FpmgGwEQUR25pdHJhdGVCTjIeANx9RaZoBsBEFEduaXRyYXRl",
      "Qk4zHgDcfUWmaAbARBRHbml0cmF0ZUJONB4AwBtq5KIFwEQUR25pdHJhdGVCTjUeAMAbauSiBQoKMzYwNTMxMjc1",
      "NSAzODYgQ8EDNR4cfmJWe2QGCgo3MDUxNzczMzMgMzg2IEPCPoSDyTOuQDXeA0NiZW5Hbml0cmF0ZR48fmJWe2QG",
      "CgoyNDgzMDY3NjA1IDQ2MyBDw99uAkNiZW4ewn5iVntkBgoKMjcxOTgzMTM4MCA0OTcgQ8I+hIPJM65ANd4DQ2Jl",
      "bkduaXRyYXRlHhZ/YlZ7ZAYKCjM3NTMwNzAwNTUgNTQ2IEPDyhUDQ2Jlbh5lf2JWe2QGCgozNjUzNTE2MDAwIDU4",
      "MCBDwhOWQk40Hrd/YlZ7ZAYKCjM4MzE5NDQ2NzkgPTYxMgo=",
    ],
  },
}

test "data with records opens with nothing lost, and nothing in it is broken" {
  with_data_from(before_breakage, () => {
    states = ["S1", "N1", "N2", "N3", "N4", "N5"].map(label => state_of(label))
    expect states == ["out", "run", "started", "pending", "cleared", "lapsed"]
    expect send("desk", "trace N1")[3..] == [
      "1 blank B2 expires 2027-03-01T15:00:00Z",
      "2 sample N1 expires 2027-03-01T15:00:00Z",
      "3 duplicate N1 expires 2027-03-01T15:00:00Z",
    ]
  })
}

test "a sample that an earlier build put in a batch can be reported broken, and is skipped" {
  with_data_from(before_breakage, () => {
    expect send("desk", "broken S1") == ["OK 0"]
    expect send("ana", "start 1 ana")[2..] == [
      "1 blank B1 expires 2027-03-01T12:00:00Z",
      "2 skip S1 broken 2027-03-01T10:00:00Z",
      "3 sample S2 expires 2027-03-01T11:00:00Z",
      "4 duplicate S2 expires 2027-03-01T11:00:00Z",
    ]
  })
}

// The last build that didn't keep a bottle's holding time was sent the sample S1 and the blank B1,
// for ecoli. They expire 28 and 47 hours after the scene begins.
const before_holding_times = OldBuild {
  snapshot: OldFile {
    size: 169,
    lines: [
      "CgoKCgoKCgoKCgoKCgoKCgoKCgoKCgoKCgoKCgoKCgoKCgoKCgoKCgoKCgoKCjIxNTc0NzY3NzQgIzIgMTY5Cgoy",
      "MTYxNDk3Mjc2IDAgUsHn1QDBg+aFUDskVTXeauEN+cBEFABFZWNvbGlCUzEeAPQttrhoBsGD5oVQOyRVNd5q4Q35",
      "wK5zAEVlY29saUJCMR4AICOjyGgGCgoyMTg0MjEzNDk2IDEgCg==",
    ],
  },
  log: OldFile {
    size: 69_632,
    lines: [
      "CjIxODQyMTM0OTYgMSAKCjQxMzgyNDI0MjYgMTUgUsHn1QAKCjI1NDY2NDg3MTQgMzYgVGJ1aWxkpdBjEfTYi8IK",
      "CjM2MjM1MjU3NzkgMzYgQ8F1OKIFUDskVTXeauEN+cBEFABFZWNvbGlCUzEeAPQttrhoBsCucwBFZWNvbGlCQjEe",
      "ACAjo8hoBgo=",
    ],
  },
}

test "an earlier build's bottles need their test, though their holding time isn't known" {
  with_data_from(before_holding_times, () => {
    send_sigterm()
    expect refused_start("nitrate=48h").contains("ecoli")
    start_with(each("ecoli=48h", "ecoli=8h"))
    expect send("desk", "pending") == [
      "OK 2",
      "sample S1 ecoli expires 2027-03-02T13:00:00Z",
      "blank B1 ecoli expires 2027-03-03T08:00:00Z",
    ]
  })
}
