// These tests run the real main on a simulated machine.
import server/scenarios { CommandResult, run_command }

fn with_tool(scene: fn()) {
  scenarios.run(
    main,
    autostart: false,
    files: [("checks", "ab\nba\n"), ("pinwheel", "oooo\noabo\nocdo\noooo\n")],
    scene,
  )
}

fn refusal(exit_code: u8, message: Str) -> CommandResult {
  CommandResult { exit_code, stderr: "quilt: {message}\n" }
}

test "a sample comes from a file or from standard input" with scenarios {
  with_tool(() => {
    expect run_command("checks -W 4 -H 2 --seed 1") == CommandResult { stdout: "baba\nabab\n" }
    expect run_command("- -W 3 -H 1 -s 1", input: "xx") == CommandResult { stdout: "xxx\n" }
  })
}

test "a sample that can't be read is refused" with scenarios {
  with_tool(() => {
    expect run_command("x") == refusal(2, "\"x\": no such file or folder")
    expect run_command("-", input: "") == refusal(2, "the sample has no rows of patches")
    expect run_command("-", input: "ab\nc")
      == refusal(2, "line 2 of the sample: this row isn't as long as the first")
  })
}

test "a new seed is reported, and gives the same quilt again" with scenarios {
  with_tool(() => {
    rows = "aaaa\nabba\nabba\naaaa"
    first = run_command("-", input: rows)
    option = first.stderr.trim().trim_prefix("quilt: using ")
    expect first.stdout.size == 32 * 33
    expect run_command("- {option}", input: rows) == CommandResult { stdout: first.stdout }
  })
}

test "an impossible quilt is a failure, and nothing is printed" with scenarios {
  with_tool(() => {
    expect run_command("- -s 1", input: "ab")
      == refusal(1, "no quilt of that size can be made from this sample's seams")
  })
}

test "a size or a seed that's out of range is refused" with scenarios {
  with_tool(() => {
    huge = Int.max_value()
    for options in ["-W 0", "-H -1", "-s -1", "-W {huge}", "-W {huge} -H {huge}"] {
      result = run_command("checks {options}")
      expect (result.exit_code, result.stdout) == (2, "")
    }
  })
}

test "running out of retries is a failure, and nothing is printed" with scenarios {
  with_tool(() => {
    awkward = "ffeae\negbbd\ndegba\ncfgag"
    expect run_command("- -W 12 -H 12 -s 1", input: awkward).exit_code == 0
    expect run_command("- -W 12 -H 12 -s 1 --retries 0", input: awkward) == refusal(
      1,
      "gave up at a dead end near row 3, column 3; try another --seed or more --retries",
    )
  })
}

test "the picture is of the same quilt as the letters" with scenarios {
  with_tool(() => {
    expect run_command("checks -W 3 -H 1 -s 1").stdout == "bab\n"
    expect run_command("checks -W 3 -H 1 -s 1 --svg").stdout
      .contains(`<use href="#p1" x="0"/><use href="#p0" x="24"/><use href="#p1" x="48"/></g>`)
  })
}

test "an edge has only the patches that were allowed" with scenarios {
  with_tool(() => {
    expect run_command("pinwheel --edge o -W 6 -H 3 -s 2")
      == CommandResult { stdout: "oooooo\noooooo\noooooo\n" }
    expect run_command("pinwheel --edge dbcab -W 2 -H 2 -s 2")
      == CommandResult { stdout: "ab\ncd\n" }
    expect run_command("checks --edge b -W 1 -H 1 -s 2") == CommandResult { stdout: "b\n" }
    expect run_command("checks --edge b -s 2")
      == refusal(1, "no quilt of that size can be made from this sample's seams with that edge")
  })
}

test "an edge that's empty, or isn't of the sample's patches, is refused" with scenarios {
  with_tool(() => {
    expect run_command("checks --edge=") == refusal(2, "--edge needs at least one patch")
    expect run_command("checks --edge a,b")
      == refusal(2, "--edge takes only the names of patches: a to z, A to Z or 0 to 9")
    expect run_command("- --edge az", input: "fabric red #ff0000\npatch z plain red\naa")
      == refusal(2, "--edge: patch z is in none of the sample's rows")
  })
}
