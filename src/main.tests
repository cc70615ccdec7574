// These tests run the real main on a simulated machine.
import server/scenarios { CommandResult, run_command, start_command }

const example: [u8] = embed "../examples/bad-import.txt"

fn with_tool(scene: fn()) {
  scenarios.run(main, autostart: false, () => {
    scenarios.write_file("example", example)
    scene()
  })
}

pub fn expect_output(input: Str, options: Str, expected: Str) {
  with_tool(() => {
    result = run_command(options, input: input)
    expect result.exit_code == 0 and result.stdout == expected
  })
}

pub fn expect_mistake(input: Str, message: Str) {
  with_tool(() => {
    expect run_command("", input: input)
      == CommandResult { exit_code: 1, stderr: "rollback: {message}\n" }
  })
}

const cleaned = """
  == Every node, once settled ==
  Data:
    facility      field    edit        value
    daan-library  address  importer#1  臺北市大安區辛亥路三段223號
    daan-library  hours    mei#1       08:30-21:00
    tainan-park   note     hao#1       bring your own paper for all 400
    tainan-park   toilets  importer#2  4
  Notices in force:
    contributor  distrusted after  moderator
    importer     2                 lin
  Edits to review:
    edit   relied on   status   facility     field  value
    hao#1  importer#4  current  tainan-park  note   bring your own paper for all 400

  """

const cut_off = """
  == taichung ==
  Data:
    facility      field    edit        value
    daan-library  hours    importer#3  00:00-00:00
    tainan-park   toilets  importer#4  400
  Notices in force: none
  Edits to review: none

  """

test "the example is cleaned in the same way under any faults" with scenarios {
  options = each("", "--seed -7", "--loss 0 --repeat 0 --crash 0", "--loss 100 --crash 100")
  with_tool(() => {
    result = run_command("example {options}")
    expect result.exit_code == 0 and result.stdout == "{cut_off}\n{cleaned}"
    expect result.stderr.starts_with("network: ticks ")
  })
}

test "a seed repeats its faults, and another seed has others" with scenarios {
  with_tool(() => {
    first = run_command("example --seed 5")
    expect run_command("example --seed 5") == first
    expect run_command("example --seed 6").stderr != first.stderr
  })
}

test "each option sets its own fault, and the defaults are those in README.md" with scenarios {
  (options, seed, loss, repeat, crash) = each<(Text, Int, Percent, Percent, Percent)>(
    ("", 1, 20, 10, 2),
    ("--seed 7 --loss 60 --repeat 30 --crash 10", 7, 60, 30, 10),
  )
  expected = session.play(example.utf8_lossy(), seed, Faults { loss, repeat, crash })
  with_tool(() => {
    expect run_command("example {options}").stderr == "network: {expected.statistics}\n"
  })
}

test "a script saved on Windows can come on standard input" with scenarios {
  with_tool(() => {
    input = "\u{feff}nodes a\r\ncontributor b at a\r\nset b c d e\r\n"
    expect run_command(each("", "-"), input: input).stdout.contains(" b#1   e\n")
  })
}

test "each way to fail has its message and exit code" with scenarios {
  with_tool(() => {
    expect run_command("", input: "nodes a\nshow a\nshow b")
      == CommandResult { exit_code: 1, stderr: "rollback: line 3: there's no node called b\n" }
    expect run_command("", input: "")
      == CommandResult { exit_code: 1, stderr: "rollback: the script has no nodes\n" }
    scenarios.write_file("big5", [0xa4, 0x40])
    expect run_command("big5")
      == CommandResult { exit_code: 1, stderr: "rollback: the script isn't UTF-8\n" }
    expect run_command("x")
      == CommandResult { exit_code: 2, stderr: "rollback: \"x\": no such file or folder\n" }
    expect run_command("example --loss 101").exit_code == 2
  })
}

test "a reader that goes away ends the tool with 141" with scenarios {
  with_tool(() => {
    process = start_command("example")
    process.close_output()
    expect process.wait_for_exit(1m) == 141
  })
}

test "a node passes on a reopen, though it missed the decision before it" with scenarios {
  input = """
    nodes a b c
    contributor bot at a
    contributor ann at a
    moderator lin at a
    set bot park toilets 400
    set ann park note paper for 400
    distrust lin bot after 0
    settle
    partition c
    approve lin ann#1
    wait 50
    approve lin ann#1
    reopen lin ann#1
    wait 30
    partition a
    wait 1000
    show b
    show c

    """
  expect_output(input, options: "--seed 653", """
    == b ==
    Data:
      facility  field  edit   value
      park      note   ann#1  paper for 400
    Notices in force:
      contributor  distrusted after  moderator
      bot          0                 lin
    Edits to review:
      edit   relied on  status   facility  field  value
      ann#1  bot#1      current  park      note   paper for 400

    == c ==
    Data:
      facility  field  edit   value
      park      note   ann#1  paper for 400
    Notices in force:
      contributor  distrusted after  moderator
      bot          0                 lin
    Edits to review:
      edit   relied on  status   facility  field  value
      ann#1  bot#1      current  park      note   paper for 400

    == Every node, once settled ==
    Data:
      facility  field  edit   value
      park      note   ann#1  paper for 400
    Notices in force:
      contributor  distrusted after  moderator
      bot          0                 lin
    Edits to review:
      edit   relied on  status   facility  field  value
      ann#1  bot#1      current  park      note   paper for 400

    """)
}

test "a node passes on a fresh approval, though it missed the decision before it" with scenarios {
  input = """
    nodes a b c
    contributor bot at a
    contributor ann at a
    moderator lin at a
    set bot park toilets 400
    set ann park note paper for 400
    distrust lin bot after 0
    approve lin ann#1
    settle
    partition c
    reopen lin ann#1
    wait 50
    approve lin ann#1
    approve lin ann#1
    wait 30
    partition a
    wait 1000
    show b
    show c

    """
  expect_output(input, options: "--seed 3381", """
    == b ==
    Data:
      facility  field  edit   value
      park      note   ann#1  paper for 400
    Notices in force:
      contributor  distrusted after  moderator
      bot          0                 lin
    Edits to review: none
    Approvals:
      edit   moderator
      ann#1  lin

    == c ==
    Data:
      facility  field  edit   value
      park      note   ann#1  paper for 400
    Notices in force:
      contributor  distrusted after  moderator
      bot          0                 lin
    Edits to review: none
    Approvals:
      edit   moderator
      ann#1  lin

    == Every node, once settled ==
    Data:
      facility  field  edit   value
      park      note   ann#1  paper for 400
    Notices in force:
      contributor  distrusted after  moderator
      bot          0                 lin
    Edits to review: none
    Approvals:
      edit   moderator
      ann#1  lin

    """)
}

test "nightly imports and a notice survive crashes" with scenarios {
  input = """
    nodes a b c d e
    contributor bot at a
    contributor ann at b
    contributor mei at c
    moderator lin at d
    set bot park toilets 4
    set bot pool hours 9-5
    set ann park note night 1
    settle
    set bot park toilets 4
    set bot pool hours 9-5
    set ann park note night 2
    settle
    set bot park toilets 400
    set bot pool hours 9-5
    set ann park note night 3
    settle
    set mei park phone 555
    distrust lin bot after 4
    settle
    crash d
    crash b
    restart d
    restart b
    show d
    show b

    """
  expect_output(input, options: "--seed 7 --loss 60 --repeat 30 --crash 10", """
    == d ==
    Data:
      facility  field    edit   value
      park      note     ann#3  night 3
      park      phone    mei#1  555
      park      toilets  bot#1  4
      pool      hours    bot#2  9-5
    Notices in force:
      contributor  distrusted after  moderator
      bot          4                 lin
    Edits to review:
      edit   relied on  status   facility  field  value
      mei#1  bot#5      current  park      phone  555

    == b ==
    Data:
      facility  field    edit   value
      park      note     ann#3  night 3
      park      phone    mei#1  555
      park      toilets  bot#1  4
      pool      hours    bot#2  9-5
    Notices in force:
      contributor  distrusted after  moderator
      bot          4                 lin
    Edits to review:
      edit   relied on  status   facility  field  value
      mei#1  bot#5      current  park      phone  555

    == Every node, once settled ==
    Data:
      facility  field    edit   value
      park      note     ann#3  night 3
      park      phone    mei#1  555
      park      toilets  bot#1  4
      pool      hours    bot#2  9-5
    Notices in force:
      contributor  distrusted after  moderator
      bot          4                 lin
    Edits to review:
      edit   relied on  status   facility  field  value
      mei#1  bot#5      current  park      phone  555

    """)
}

test "spammers are distrusted one at a time, and a late node hears it all" with scenarios {
  input = """
    nodes a b c d e
    moderator lin at b
    contributor s0 at a
    set s0 f0 hours spam
    distrust lin s0 after 0
    settle
    contributor s1 at b
    set s1 f1 hours spam
    distrust lin s1 after 0
    settle
    contributor s2 at c
    set s2 f2 hours spam
    distrust lin s2 after 0
    settle
    contributor s3 at d
    set s3 f3 hours spam
    distrust lin s3 after 0
    settle
    lift lin s1
    set s0 f1 note more spam
    settle
    nodes f
    settle
    show f

    """
  expect_output(input, options: "--crash 0", """
    == f ==
    Data:
      facility  field  edit  value
      f1        hours  s1#1  spam
    Notices in force:
      contributor  distrusted after  moderator
      s0           0                 lin
      s2           0                 lin
      s3           0                 lin
    Edits to review: none

    == Every node, once settled ==
    Data:
      facility  field  edit  value
      f1        hours  s1#1  spam
    Notices in force:
      contributor  distrusted after  moderator
      s0           0                 lin
      s2           0                 lin
      s3           0                 lin
    Edits to review: none

    """)
}

test "a wide list of edits that were relied on doesn't widen the other rows" with scenarios {
  input = """
    nodes a
    contributor importer at a
    contributor ann at a
    moderator lin at a
    set importer park toilets 400
    set ann park note paper
    set importer hours f1 9-5
    set importer hours f2 9-5
    set importer hours f3 9-5
    set importer hours f4 9-5
    set importer hours f5 9-5
    set importer hours f6 9-5
    set importer hours f7 9-5
    set importer hours f8 9-5
    set importer hours f9 9-5
    set importer hours f10 9-5
    set importer hours f11 9-5
    set importer hours f12 9-5
    set ann hours f1 9-6
    distrust lin importer after 0

    """
  expect_output(input, options: "", """
    == Every node, once settled ==
    Data:
      facility  field  edit   value
      hours     f1     ann#2  9-6
      park      note   ann#1  paper
    Notices in force:
      contributor  distrusted after  moderator
      importer     0                 lin
    Edits to review:
      edit   relied on   status   facility  field  value
      ann#1  importer#1  current  park      note   paper
      ann#2  importer#2 importer#3 importer#4 importer#5 importer#6 importer#7 importer#8 importer#9 importer#10 importer#11 importer#12 importer#13  current  hours     f1     9-6

    """)
}

test "a cell of 120 columns sets its column's width, and one of 121 doesn't" with scenarios {
  input = """
    nodes a
    contributor mei at a
    set mei park hours 9-5
    set mei xxxxxxxxxxxxxxxxxxxxxxxxxxxxxxxxxxxxxxxxxxxxxxxxxxxxxxxxxxxxxxxxxxxxxxxxxxxxxxxxxxxxxxxxxxxxxxxxxxxxxxxxxxxxxxxxxxxxxxxx hours 8-4
    set mei yyyyyyyyyyyyyyyyyyyyyyyyyyyyyyyyyyyyyyyyyyyyyyyyyyyyyyyyyyyyyyyyyyyyyyyyyyyyyyyyyyyyyyyyyyyyyyyyyyyyyyyyyyyyyyyyyyyyyyyyy hours 7-3

    """
  expect_output(input, options: "", """
    == Every node, once settled ==
    Data:
      facility                                                                                                                  field  edit   value
      park                                                                                                                      hours  mei#1  9-5
      xxxxxxxxxxxxxxxxxxxxxxxxxxxxxxxxxxxxxxxxxxxxxxxxxxxxxxxxxxxxxxxxxxxxxxxxxxxxxxxxxxxxxxxxxxxxxxxxxxxxxxxxxxxxxxxxxxxxxxxx  hours  mei#2  8-4
      yyyyyyyyyyyyyyyyyyyyyyyyyyyyyyyyyyyyyyyyyyyyyyyyyyyyyyyyyyyyyyyyyyyyyyyyyyyyyyyyyyyyyyyyyyyyyyyyyyyyyyyyyyyyyyyyyyyyyyyyy  hours  mei#3  7-3
    Notices in force: none
    Edits to review: none

    """)
}

test "a Chinese character counts as two columns toward a wide cell" with scenarios {
  input = """
    nodes a
    contributor mei at a
    set mei 公園 hours 9-5
    set mei 館館館館館館館館館館館館館館館館館館館館館館館館館館館館館館館館館館館館館館館館館館館館館館館館館館館館館館館館館館館館館 note open
    set mei 公園 zzzzzzzzzzzzzzzzzzzzzzzzzzzzzzzzzzzzzzzzzzzzzzzzzzzzzzzzzzzzzzzzzzzzzzzzzzzzzzzzzzzzzzzzzzzzzzzzzzzzzzzzzzzzzzzzzzzzzzzzzzzzzzzzzz yes

    """
  expect_output(input, options: "", """
    == Every node, once settled ==
    Data:
      facility  field  edit   value
      公園      hours  mei#1  9-5
      公園      zzzzzzzzzzzzzzzzzzzzzzzzzzzzzzzzzzzzzzzzzzzzzzzzzzzzzzzzzzzzzzzzzzzzzzzzzzzzzzzzzzzzzzzzzzzzzzzzzzzzzzzzzzzzzzzzzzzzzzzzzzzzzzzzzz  mei#3  yes
      館館館館館館館館館館館館館館館館館館館館館館館館館館館館館館館館館館館館館館館館館館館館館館館館館館館館館館館館館館館館館  note   mei#2  open
    Notices in force: none
    Edits to review: none

    """)
}
