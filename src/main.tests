// These tests run the real main on a simulated machine, to try its options, input and exit
// codes. Those in end_to_end/ use the helpers here to try the rules, one subject to a file.
import server/scenarios { CommandResult, run_command, start_command }

const example: [u8] = embed "../examples/bad-import.txt"
const readme_example: [u8] = embed "../examples/start-to-finish.txt"
const readme: [u8] = embed "../README.md"

fn with_tool(scene: fn()) {
  scenarios.run(main, autostart: false, () => {
    scenarios.write_file("example", example)
    scene()
  })
}

pub fn expect_output(input: Str, options: Str, expected: Str) {
  with_tool(() => {
    result = run_command(options, input: input)
    expect result.exit_code == 0 and result.stdout == expected
  })
}

pub fn expect_mistake(input: Str, message: Str) {
  with_tool(() => {
    expect run_command("", input: input)
      == CommandResult { exit_code: 1, stderr: "rollback: {message}\n" }
  })
}

const cut_off = """
  == taichung ==
  Data:
    facility      field    edit        value
    daan-library  hours    importer#3  00:00-00:00
    tainan-park   toilets  importer#4  400
  Notices in force: none
  Edits to review: none

  """

const cleaned = """
  == Every node, once settled ==
  Data:
    facility      field    edit        value
    daan-library  address  importer#1  臺北市大安區辛亥路三段223號
    daan-library  hours    mei#1       08:30-21:00
    tainan-park   note     hao#1       bring your own paper for all 400
    tainan-park   toilets  importer#2  4
  Notices in force:
    contributor  distrusted after  moderator
    importer     2                 lin
  Edits to review:
    edit   relied on   status   facility     field  value
    hao#1  importer#4  current  tainan-park  note   bring your own paper for all 400

  """

test "the example is cleaned in the same way under any faults" with scenarios {
  options = each("", "--seed -7", "--loss 0 --repeat 0 --crash 0", "--loss 100 --crash 100")
  with_tool(() => {
    result = run_command("example {options}")
    expect result.exit_code == 0 and result.stdout == "{cut_off}\n{cleaned}"
    expect result.stderr.starts_with("network: ticks ")
  })
}

test "the example's rollback can be finished, which leaves nothing to review" with scenarios {
  ending = """
    settle
    narrow lin importer after 2 through 5
    approve lin hao#1
    settle
    set importer tainan-park toilets 6

    """
  finished = """
    == Every node, once settled ==
    Data:
      facility      field    edit        value
      daan-library  address  importer#1  臺北市大安區辛亥路三段223號
      daan-library  hours    mei#1       08:30-21:00
      tainan-park   note     hao#1       bring your own paper for all 400
      tainan-park   toilets  importer#6  6
    Notices in force:
      contributor  distrusted after  moderator
      importer     2 through 5       lin
    Edits to review: none
    Approvals:
      edit   moderator
      hao#1  lin

    """
  with_tool(() => {
    scenarios.write_file("finish.txt", concat([example, ending]))
    result = run_command("finish.txt")
    expect result.exit_code == 0 and result.stdout == "{cut_off}\n{finished}"
  })
}

test "the example in README.md runs as it's shown there" with scenarios {
  shown = readme.utf8_lossy().lines().map(line => line.trim_prefix("    ")).join("\n")
  expect shown.contains(":\n\n{readme_example.utf8_lossy()}\n")
  with_tool(() => {
    result = run_command("", input: readme_example.utf8_lossy())
    expect result.exit_code == 0 and shown.contains(":\n\n{result.stdout}\n")
  })
}

test "a seed repeats its faults, and another seed has others" with scenarios {
  with_tool(() => {
    first = run_command("example --seed 5")
    expect run_command("example --seed 5") == first
    expect run_command("example --seed 6").stderr != first.stderr
  })
}

test "each option sets its own fault, and the defaults are those in README.md" with scenarios {
  (options, seed, loss, repeat, crash) = each<(Text, Int, Percent, Percent, Percent)>(
    ("", 1, 20, 10, 2),
    ("--seed 7 --loss 60 --repeat 30 --crash 10", 7, 60, 30, 10),
  )
  expected = session.play(example.utf8_lossy(), seed, Faults { loss, repeat, crash })
  with_tool(() => {
    expect run_command("example {options}").stderr == "network: {expected.statistics}\n"
  })
}

test "a script saved on Windows can come on standard input" with scenarios {
  with_tool(() => {
    input = "\u{feff}nodes a\r\ncontributor b at a\r\nset b c d e\r\n"
    expect run_command(each("", "-"), input: input).stdout.contains(" b#1   e\n")
  })
}

test "a comment may follow a byte order mark, and a full-width space ends a name" with scenarios {
  input = "\u{feff}# saved on Windows\r\nnodes a\r\n\r\ncontributor mei at a\r\n"
    + "set mei library address 223 Xinhai Road #2\r\nset mei 大安\u{3000}圖書館 hours 9-5\r\n"
  expect_output(input, options: "-", """
    == Every node, once settled ==
    Data:
      facility  field    edit   value
      library   address  mei#1  223 Xinhai Road #2
      大安      圖書館   mei#2  hours 9-5
    Notices in force: none
    Edits to review: none

    """)
}

test "each way to fail has its message and exit code" with scenarios {
  with_tool(() => {
    expect run_command("", input: "nodes a\nshow a\nshow b")
      == CommandResult { exit_code: 1, stderr: "rollback: line 3: there's no node called b\n" }
    expect run_command("", input: "")
      == CommandResult { exit_code: 1, stderr: "rollback: the script has no nodes\n" }
    scenarios.write_file("big5", [0xa4, 0x40])
    expect run_command("big5")
      == CommandResult { exit_code: 1, stderr: "rollback: the script isn't UTF-8\n" }
    expect run_command("x")
      == CommandResult { exit_code: 2, stderr: "rollback: \"x\": no such file or folder\n" }
    expect run_command("example --loss 101").exit_code == 2
  })
}

test "a mistake hides what was shown before it" with scenarios {
  input = """
    nodes a b
    contributor mei at a
    set mei park hours 9-5
    show a
    crash a
    set mei park hours 9-6

    """
  expect_mistake(input, "line 6: that needs a node which has crashed, so restart it first")
}

test "an option that's out of range is named in the message" with scenarios {
  with_tool(() => {
    result = run_command("--loss 101", input: "nodes a\n")
    expect result.exit_code == 2 and result.stdout == "" and result.stderr.contains("loss")
  })
}

test "a reader that goes away ends the tool with 141" with scenarios {
  with_tool(() => {
    process = start_command("example")
    process.close_output()
    expect process.wait_for_exit(1m) == 141
  })
}
