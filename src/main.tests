// These tests run the real main on a simulated machine.
import server/scenarios { CommandResult, run_command }

const stars: [u8] = embed "../samples/stars.txt"
const trails: [u8] = embed "../samples/trails.txt"

fn with_tool(scene: fn()) {
  scenarios.run(
    main,
    autostart: false,
    files: [
      ("checks", "ab\nba\n"),
      ("pinwheel", "oooo\noabo\nocdo\noooo\n"),
      ("nines", "abca\ndefd\nghig\nabca\n"),
      ("fours", "aabb\naabb\nbbaa\nbbaa\n"),
      ("cross", "ooooo\noonoo\nopqro\noosoo\nooooo\n"),
      ("awkward", "ffeae\negbbd\ndegba\ncfgag\n"),
      ("stars", stars.utf8_lossy()),
      ("trails", trails.utf8_lossy()),
      ("off-centre", "# Off centre\n\n .e \n"),
    ],
    scene,
  )
}

fn refusal(exit_code: u8, message: Str) -> CommandResult {
  CommandResult { exit_code, stderr: "quilt: {message}\n" }
}

fn given_twice(option: Str) -> CommandResult { refusal(2, "{option} was given twice (see --help)") }

fn cant_keep(row: Int, column: Int, why: Str) -> CommandResult {
  refusal(1, "no quilt can keep row {row}, column {column} of the kept file: {why}")
}

// The kept square there is an `a`, and the sample never has `next` to the right of one.
fn clash_on_right(row: Int, column: Int, next: Char) -> CommandResult {
  cant_keep(row, column, "the sample has no seam with patch {next} to the right of patch a")
}

fn in_the_way(row: Int, column: Int) -> CommandResult {
  cant_keep(row, column, "it doesn't fit with what else you asked for; try --redo round it")
}

const not_as_asked = "no quilt of that size can be made from this sample's seams, with the kept squares or edge that you asked for"

// --- Samples ---

test "a sample comes from a file or from standard input" with scenarios {
  with_tool(() => {
    expect run_command("checks -W 4 -H 2 --seed 1") == CommandResult { stdout: "baba\nabab\n" }
    expect run_command("- -W 3 -H 1 -s 1", input: "xx") == CommandResult { stdout: "xxx\n" }
  })
}

test "a sample that can't be read is refused" with scenarios {
  with_tool(() => {
    expect run_command("x") == refusal(2, "\"x\": no such file or folder")
    expect run_command("-", input: "") == refusal(2, "the sample has no rows of patches")
    expect run_command("-", input: "ab\nc")
      == refusal(2, "line 2 of the sample: this row isn't as long as the first")
  })
}

test "a blank line doesn't split a sample" with scenarios {
  with_tool(() => {
    expect run_command("- -W 1 -H 2 -s 8", input: "aa\n\nbb\n")
      == CommandResult { stdout: "a\nb\n" }
  })
}

test "describing a patch that's in no row does nothing" with scenarios {
  with_tool(() => {
    described = run_command("- -s 1 --svg", input: "fabric red #ff0000\npatch A plain red\nab\nba")
    expect described.exit_code == 0 and described == run_command("checks -s 1 --svg")
  })
}

// --- Seeds ---

test "a new seed is reported, and gives the same quilt again" with scenarios {
  with_tool(() => {
    rows = "aaaa\nabba\nabba\naaaa"
    first = run_command("-", input: rows)
    option = first.stderr.trim().trim_prefix("quilt: using ")
    expect first.stdout.size == 32 * 33
    expect run_command("- {option}", input: rows) == CommandResult { stdout: first.stdout }
  })
}

test "the first example in README.md prints what it shows" with scenarios {
  with_tool(() => {
    expect run_command("pinwheel --width 12 --height 6 --seed 22").stdout.lines() == [
      "oocdoaboaboo",
      "ooooocdocdoo",
      "aboooooooooo",
      "cdoooooooooo",
      "oooabooooooo",
      "ooocdoooaboo",
    ]
  })
}

test "a seed gives the same quilt, or the same dead end, in every version" with scenarios {
  with_tool(() => {
    expect run_command("awkward -W 14 -H 12 -s 2").stdout.lines() == [
      "gbbbbbbaeaeaea",
      "gbbbbbbbbbbbbb",
      "gbbbbbbbbbbbba",
      "gbbbbbbbbbbbbb",
      "egbbbbbbbbbbbb",
      "fgbbbbbbbbbbbb",
      "egbbbbbbbbbbbb",
      "fgbbbbbbbbbbba",
      "egbbbbbbbbbbbb",
      "fgbbbbbbbbbbba",
      "egbbbbbbbbbbbb",
      "fegbagagbagbba",
    ]
    expect run_command("awkward -W 14 -H 12 -s 2 --retries 0") == refusal(
      1,
      "gave up at a dead end near row 4, column 4; try another --seed or more --retries",
    )
  })
}

// --- Sizes ---

test "a size that isn't given is the kept file's" with scenarios {
  with_tool(() => {
    expect run_command("nines --keep off-centre -s 1").stdout == "de\n"
    expect run_command("nines --keep off-centre -W 4 -s 1").stdout == "fdef\n"
    expect run_command("nines --keep off-centre -H 3 -s 1").stdout == "ab\nde\ngh\n"
  })
}

test "a size or a seed that's out of range is refused" with scenarios {
  with_tool(() => {
    huge = Int.max_value()
    for options in ["-W 0", "-H -1", "-s -1", "-W {huge}", "-W {huge} -H {huge}"] {
      result = run_command("checks {options}")
      expect (result.exit_code, result.stdout) == (2, "")
    }
  })
}

test "a size that's too small for the kept file, or too large with it, is refused" with scenarios {
  with_tool(() => {
    expect run_command("checks --keep - -W 2", input: "...\n...")
      == refusal(2, "--width is smaller than the kept file's, which is 3")
    expect run_command("checks --keep - -H 1", input: "...\n...")
      == refusal(2, "--height is smaller than the kept file's, which is 2")
    expect run_command("checks --keep checks -W {Int.max_value()}")
      == refusal(2, "a quilt of that size can't be held in memory")
  })
}

test "a border is refused if it makes the quilt too large" with scenarios {
  with_tool(() => {
    too_large = refusal(2, "--border makes the quilt too large to be held in memory")
    for depth in ["8388592", "{Int.max_value()}", "9".repeat(40)] {
      expect run_command("pinwheel --border o,{depth}") == too_large
    }

    expect run_command("pinwheel --keep - -W {1 << 46} --border o,1", input: "o") == too_large
    expect run_command("pinwheel --keep - -W {Int.max_value()} --border o,1", input: "o")
      == refusal(2, "a quilt of that size can't be held in memory")
  })
}

// --- Kept squares ---

test "a kept file sits in the middle, with odd spares on the right and at the bottom"
    with scenarios {
  with_tool(() => {
    expect run_command("nines --keep off-centre -W 5 -H 4 -s 1")
      == CommandResult { stdout: "cabca\nfdefd\nighig\ncabca\n" }
  })
}

test "kept squares and an edge work together" with scenarios {
  with_tool(() => {
    expect run_command("pinwheel --keep - --edge o -W 5 -H 5 -s 3", input: "a\n")
      == CommandResult { stdout: "ooooo\nooooo\nooabo\noocdo\nooooo\n" }
    expect run_command("pinwheel --keep - --edge o -W 3 -H 3 -s 6", input: "a\n")
      == in_the_way(1, 1)
  })
}

test "a kept file that can't be read is refused" with scenarios {
  with_tool(() => {
    expect run_command("checks --keep x") == refusal(2, "\"x\": no such file or folder")
    expect run_command("checks --keep -", input: "# ab")
      == refusal(2, "the kept file has no rows of patches")
    expect run_command("checks --keep off-centre")
      == refusal(2, "line 3 of the kept file: patch e is in none of the sample's rows")
    expect run_command("- --keep -", input: "ab")
      == refusal(2, "the sample and --keep can't both be standard input (see --help)")
  })
}

// --- Redoing ---

test "rectangles of a kept file are grown again" with scenarios {
  with_tool(() => {
    options = "--keep - --redo 2,2,2,3 --redo 3,5,3,5 -s 4"
    expect run_command("nines {options}", input: "abcab\ndaade\nghiga\n")
      == CommandResult { stdout: "abcab\ndefde\nghigh\n" }
  })
}

test "a patch that's to be redone still has to be in the sample" with scenarios {
  with_tool(() => {
    rows = "# From another sample\nooo\nozo\n"
    expect run_command("pinwheel --keep - --redo 2,2,2,2 -s 7", input: rows)
      == refusal(2, "line 3 of the kept file: patch z is in none of the sample's rows")
  })
}

test "a rectangle has to be inside a kept file, and not just inside the quilt" with scenarios {
  with_tool(() => {
    expect run_command("pinwheel --redo 1,1,1,1") == refusal(2, "--redo needs --keep (see --help)")
    expect run_command("pinwheel --keep - --redo 1,1,3,2 -W 6 -H 6 -s 8", input: "ab\ncd\n")
      == refusal(
        2,
        `--redo "1,1,3,2": it isn't inside the kept file's rows 1 to 2 and columns 1 to 2`,
      )
  })
}

// --- Edges ---

test "an edge has only the patches that were allowed" with scenarios {
  with_tool(() => {
    expect run_command("pinwheel --edge o -W 6 -H 3 -s 2")
      == CommandResult { stdout: "oooooo\noooooo\noooooo\n" }
    expect run_command("pinwheel --edge dbcab -W 2 -H 2 -s 2")
      == CommandResult { stdout: "ab\ncd\n" }
    expect run_command("checks --edge b -W 1 -H 1 -s 2") == CommandResult { stdout: "b\n" }
    expect run_command("checks --edge b -s 2") == refusal(1, not_as_asked)
  })
}

test "an edge that's empty, or isn't of the sample's patches, is refused" with scenarios {
  with_tool(() => {
    expect run_command("checks --edge=") == refusal(2, "--edge needs at least one patch")
    expect run_command("checks --edge a,b")
      == refusal(2, "--edge takes only the names of patches: a to z, A to Z or 0 to 9")
    expect run_command("- --edge az", input: "fabric red #ff0000\npatch z plain red\naa")
      == refusal(2, "--edge: patch z is in none of the sample's rows")
  })
}

// --- Borders ---

test "a border is extra to the size, whether that's given or not" with scenarios {
  with_tool(() => {
    expect run_command("- -W 3 -H 1 -s 1 --border a,2", input: "aa\naa\n")
      == CommandResult { stdout: "aaaaaaa\n".repeat(5) }
    expect run_command("- -s 1 --border a,1", input: "aa\naa\n")
      == CommandResult { stdout: ("a".repeat(34) + "\n").repeat(34) }
    expect run_command("pinwheel --keep - -s 2 --border o,2", input: "a.\n..\n")
      == CommandResult { stdout: "oooooo\noooooo\nooaboo\noocdoo\noooooo\noooooo\n" }
  })
}

test "the edge, kept squares and rectangles are about the pattern inside a border" with scenarios {
  with_tool(() => {
    expect run_command("- -W 3 -H 2 --edge x -s 3 --border 7,1", input: "7777\n7xx7\n7xx7\n7777\n")
      == CommandResult { stdout: "77777\n7xxx7\n7xxx7\n77777\n" }
    expect run_command("fours -W 4 -H 3 --keep - --edge b -s 4 --border a,1", input: "bbb\nbab\n")
      == CommandResult { stdout: "aaaaaa\nabbbba\nababba\nabbbba\naaaaaa\n" }
    expect run_command("pinwheel --keep - --redo 2,2,2,3 -s 5 --border o,1", input: "oab\nooo\n")
      == CommandResult { stdout: "ooooo\nooabo\noocdo\nooooo\n" }
  })
}

test "all of a kept file is pattern, so --border adds another round a saved one" with scenarios {
  with_tool(() => {
    expect run_command("pinwheel --keep pinwheel -s 1 --border o,1")
      == CommandResult { stdout: "oooooo\noooooo\nooaboo\noocdoo\noooooo\noooooo\n" }
  })
}

test "rows and columns in messages don't count the border" with scenarios {
  with_tool(() => {
    rows = ".....\n.aa..\n.....\n.....\n"
    expect run_command("pinwheel --keep - -s 6 --border o,3", input: rows)
      == clash_on_right(2, 2, 'a')

    gave_up = run_command("trails -s 1 --retries 0 --edge a")
    expect gave_up.stderr.contains("gave up at a dead end near row")
    expect run_command("trails -s 1 --retries 0 --edge a --border a,5") == gave_up
  })
}

test "a bad border is refused" with scenarios {
  with_tool(() => {
    expect run_command("pinwheel --border o") == refusal(
      2,
      "--border takes one letter or digit, a comma and a number in plain digits, as in a,3",
    )
    expect run_command("pinwheel -s 8 --border o,0")
      == refusal(2, "--border has to be at least 1 square deep")
    not_in_rows = refusal(2, "--border: patch z is in none of the sample's rows")
    expect run_command("pinwheel -s 7 --border z,1") == not_in_rows
    expect run_command("- --border z,1", input: "fabric red #ff0000\npatch z plain red\naa")
      == not_in_rows
  })
}

// --- Pictures ---

test "the picture is of the same quilt as the letters" with scenarios {
  with_tool(() => {
    expect run_command("checks -W 3 -H 1 -s 1").stdout == "bab\n"
    expect run_command("checks -W 3 -H 1 -s 1 --svg").stdout
      .contains(`<use href="#p1" x="0"/><use href="#p0" x="24"/><use href="#p1" x="48"/></g>`)
  })
}

test "a picture has the sample's fabrics and shapes" with scenarios {
  with_tool(() => {
    fabrics = "fabric navy #23395b\nfabric cream #f6efdf\n"
    described = fabrics + "patch a plain cream\npatch b fan navy cream 270\nab\n"
    expect run_command("- -W 2 -H 1 -s 3 --svg", input: described).stdout.lines() == [
      `<svg xmlns="http://www.w3.org/2000/svg" viewBox="-12 -12 72 48">`,
      `<defs>`,
      `<g id="p0"><rect width="24" height="24" shape-rendering="crispEdges" fill="#f6efdf"/></g>`,
      `<g id="p1"><rect width="24" height="24" shape-rendering="crispEdges" fill="#f6efdf"/><path d="M0 0H24A24 24 0 0 1 0 24Z" fill="#23395b" transform="rotate(270 12 12)"/></g>`,
      `</defs>`,
      `<rect x="-12" y="-12" width="72" height="48" rx="4" fill="#3b3340"/>`,
      `<g transform="translate(0 0)"><use href="#p0" x="0"/><use href="#p1" x="24"/></g>`,
      `<path d="M24 0V24" fill="none" stroke="#888888" stroke-opacity="0.4" stroke-dasharray="3 3"/>`,
      `</svg>`,
    ]
  })
}

test "a picture has the kept squares too" with scenarios {
  with_tool(() => {
    expect run_command("checks --keep - -s 1 --svg", input: "a..").stdout
      .contains(`<use href="#p0" x="0"/><use href="#p1" x="24"/><use href="#p0" x="48"/></g>`)
  })
}

test "a picture has the border too, even if its patch isn't in the pattern" with scenarios {
  with_tool(() => {
    bordered = run_command("pinwheel --keep - -s 1 --border o,1 --svg", input: "ab\ncd\n")
    expect bordered.exit_code == 0
    expect bordered == run_command("pinwheel --keep pinwheel -s 1 --svg")
  })
}

// --- Repeated options, and several mistakes at once ---

test "an option that takes a value is refused if it's given twice" with scenarios {
  with_tool(() => {
    expect run_command("pinwheel -W 2 -H 2 -s 1 --border a,1 --border o,1")
      == given_twice("--border")
    expect run_command("pinwheel -W 6 -H 4 --edge a --edge o") == given_twice("--edge")
    expect run_command("pinwheel --keep - --keep pinwheel", input: "o") == given_twice("--keep")
    expect run_command("pinwheel --retries 5 -s 1 --retries=6") == given_twice("--retries")
  })
}

test "a repeat is refused even if the values agree, or one is the short form" with scenarios {
  with_tool(() => {
    expect run_command("pinwheel -W 2 -H 1 --width 2 -s 2") == given_twice("--width")
    expect run_command("pinwheel --height 2 -H2") == given_twice("--height")
    expect run_command("pinwheel -s 1 -s 1") == given_twice("--seed")
  })
}

test "--svg takes no value, so it can be repeated" with scenarios {
  with_tool(() => {
    twice = run_command("checks -s 1 --svg --svg")
    expect twice.exit_code == 0 and twice == run_command("checks -s 1 --svg")
  })
}

test "of two mistakes in the input, the same one is always reported" with scenarios {
  with_tool(() => {
    // Without --keep, the size is checked before anything is read.
    huge = "-W 20000000 -H 20000000"
    too_large = refusal(2, "a quilt of that size can't be held in memory (see --help)")
    expect run_command("pinwheel {huge} --border z,1 -s 6") == too_large
    expect run_command("missing {huge} --redo 1,1,1,1") == too_large

    expect run_command("pinwheel --keep - {huge} --border z,1", input: "o")
      == refusal(2, "--border: patch z is in none of the sample's rows")
    expect run_command("pinwheel --keep - -W 2 -H 1 --border o,99999999 -s 7", input: "ooo\nooo\n")
      == refusal(2, "--width is smaller than the kept file's, which is 3")

    rows = "# Too short, and from another sample\nooo\n\noz\n"
    expect run_command("pinwheel --keep - -s 8", input: rows)
      == refusal(2, "line 4 of the kept file: patch z is in none of the sample's rows")
  })
}

// --- Why there's no quilt, in the order that the reasons are looked for ---

test "a kept square that clashes is named, unless it's redone" with scenarios {
  with_tool(() => {
    rows = "# Half a pinwheel\noooo\nooao\n....\n"
    expect run_command("pinwheel --keep - -W 8 -H 7 -s 5", input: rows) == clash_on_right(2, 3, 'o')
    expect run_command("pinwheel --keep - -W 8 -H 7 -s 5 --redo 2,4,2,4", input: rows).exit_code
      == 0
    expect run_command("pinwheel --keep - -W 3 -s 5", input: rows).exit_code == 2
  })
}

test "a kept square that breaks the edge is named" with scenarios {
  with_tool(() => {
    expect run_command("pinwheel --keep - --edge o -s 4", input: "ooo\noab\n...\n")
      == cant_keep(2, 3, "it's on the edge, and --edge doesn't allow patch b")
  })
}

test "a kept square that clashes is named, even if the border is impossible too" with scenarios {
  with_tool(() => {
    for around in ["o,1", "a,1"] {
      expect run_command("pinwheel --keep - -s 1 --border {around}", input: "d..\n.aa\n").stderr
        .contains("no quilt can keep row 2, column 2")
    }
  })
}

test "a clash is named ahead of an earlier square that's in the way" with scenarios {
  with_tool(() => {
    expect run_command("pinwheel --keep - -s 6", input: "a...\n.a..\n..a.\n") == in_the_way(2, 2)
    expect run_command("pinwheel --keep - -s 6", input: "a...\n.a..\n..aa\n")
      == clash_on_right(3, 3, 'a')
  })
}

test "a patch that can never be a border is named, whatever else was asked for" with scenarios {
  with_tool(() => {
    no_border = refusal(
      1,
      "there's no quilt, because patch a can't be a border: a border's seams have to be in the sample, which never has that patch both beside and below itself",
    )
    expect run_command("checks -W 1 -H 1 -s 1 --border a,1") == no_border
    expect run_command("pinwheel --keep - -s 7 --border a,1", input: "o\n") == no_border

    // Each of these lacks just one of the two seams, and has no quilt of this size anyway.
    for rows in ["aa", "a\na"] {
      expect run_command("- -s 1 --border a,1", input: rows) == no_border
    }

    expect run_command("pinwheel --keep pinwheel -W 3 -s 1 --border a,1").exit_code == 2
  })
}

test "the first kept square that's in the way is named, counted in the kept file" with scenarios {
  with_tool(() => {
    tips = "# Two tips, too close to finish\nnono\n"
    expect run_command("cross --keep - -W 8 -H 3 -s 3", input: tips) == in_the_way(1, 3)
    expect run_command("cross --keep - -W 9 -H 9 -s 3 --border o,2", input: tips)
      == in_the_way(1, 3)
  })
}

test "a saved quilt that can't be enlarged or framed has a square named" with scenarios {
  with_tool(() => {
    saved = run_command("stars -W 24 -H 28 -s 1").stdout
    expect run_command("stars --keep - -W 30 -H 34 -s 1", input: saved) == in_the_way(28, 12)
    expect run_command("stars --keep - --border a,3 -s 1", input: saved) == in_the_way(1, 1)
  })
}

test "a square that's redone is never in the way" with scenarios {
  with_tool(() => {
    rows = "dooo\noooo\noabo\n"
    command = "pinwheel --keep - --redo 1,1,1,1"
    expect run_command("{command} -s 4 --border o,2", input: rows) == in_the_way(3, 2)
    expect run_command("{command} --redo 3,2,3,3 -s 5 --border o,1", input: rows)
      == CommandResult { stdout: "oooooo\n".repeat(5) }
  })
}

test "no square is named if there's no quilt even with nothing kept" with scenarios {
  with_tool(() => {
    expect run_command("- --keep off-centre -W 5 -s 1", input: "def") == refusal(1, not_as_asked)
    expect run_command("checks --keep - --edge b -W 3 -H 3 -s 1", input: "a")
      == refusal(1, not_as_asked)
  })
}

test "an impossible quilt is a failure, and nothing is printed" with scenarios {
  with_tool(() => {
    expect run_command("- -s 1", input: "ab")
      == refusal(1, "no quilt of that size can be made from this sample's seams")
  })
}

test "there's no quilt if its border would make a seam that the sample lacks" with scenarios {
  with_tool(() => {
    impossible = refusal(
      1,
      "no quilt of that size can be made from this sample's seams, with that --border and any kept squares or edge; the seams within and beside a border have to be in the sample too",
    )
    expect run_command("pinwheel --keep - -s 1 --border o,1", input: "ab\n") == in_the_way(1, 1)
    expect run_command("pinwheel -W 1 -H 1 --edge a -s 1 --border o,1") == impossible
    expect run_command("pinwheel --keep - -W 3 -H 3 --edge abcd --border o,1 -s 5", input: "a\n")
      == impossible
  })
}

test "running out of retries is a failure, and nothing is printed" with scenarios {
  with_tool(() => {
    expect run_command("awkward -W 12 -H 12 -s 1").exit_code == 0
    expect run_command("awkward -W 12 -H 12 -s 1 --retries 0") == refusal(
      1,
      "gave up at a dead end near row 3, column 3; try another --seed or more --retries",
    )
  })
}
