// How edits, notices and approvals reach every node, despite partitions, lost packets and crashes.
import server/scenarios
import ../main { expect_output }

test "a notice reaches a node that was cut off once time passes after the heal" with scenarios {
  input = """
    nodes a b
    contributor bot at b
    moderator lin at a
    set bot park toilets 4
    settle
    partition b
    distrust lin bot after 1
    set bot park toilets 400
    wait 400
    heal
    show b
    wait 400
    show b
    show a
    lift lin bot
    show a

    """
  expect_output(input, options: "--crash 0", """
    == b ==
    Data:
      facility  field    edit   value
      park      toilets  bot#2  400
    Notices in force: none
    Edits to review: none

    == b ==
    Data:
      facility  field    edit   value
      park      toilets  bot#1  4
    Notices in force:
      contributor  distrusted after  moderator
      bot          1                 lin
    Edits to review: none

    == a ==
    Data:
      facility  field    edit   value
      park      toilets  bot#1  4
    Notices in force:
      contributor  distrusted after  moderator
      bot          1                 lin
    Edits to review: none

    == a ==
    Data:
      facility  field    edit   value
      park      toilets  bot#2  400
    Notices in force: none
    Edits to review: none

    == Every node, once settled ==
    Data:
      facility  field    edit   value
      park      toilets  bot#2  400
    Notices in force: none
    Edits to review: none

    """)
}

test "nightly imports and a notice survive crashes" with scenarios {
  input = """
    nodes a b c d e
    contributor bot at a
    contributor ann at b
    contributor mei at c
    moderator lin at d
    set bot park toilets 4
    set bot pool hours 9-5
    set ann park note night 1
    settle
    set bot park toilets 4
    set bot pool hours 9-5
    set ann park note night 2
    settle
    set bot park toilets 400
    set bot pool hours 9-5
    set ann park note night 3
    settle
    set mei park phone 555
    distrust lin bot after 4
    settle
    crash d
    crash b
    restart d
    restart b
    show d
    show b

    """
  expect_output(input, options: "--seed 7 --loss 60 --repeat 30 --crash 10", """
    == d ==
    Data:
      facility  field    edit   value
      park      note     ann#3  night 3
      park      phone    mei#1  555
      park      toilets  bot#1  4
      pool      hours    bot#2  9-5
    Notices in force:
      contributor  distrusted after  moderator
      bot          4                 lin
    Edits to review:
      edit   relied on  status   facility  field  value
      mei#1  bot#5      current  park      phone  555

    == b ==
    Data:
      facility  field    edit   value
      park      note     ann#3  night 3
      park      phone    mei#1  555
      park      toilets  bot#1  4
      pool      hours    bot#2  9-5
    Notices in force:
      contributor  distrusted after  moderator
      bot          4                 lin
    Edits to review:
      edit   relied on  status   facility  field  value
      mei#1  bot#5      current  park      phone  555

    == Every node, once settled ==
    Data:
      facility  field    edit   value
      park      note     ann#3  night 3
      park      phone    mei#1  555
      park      toilets  bot#1  4
      pool      hours    bot#2  9-5
    Notices in force:
      contributor  distrusted after  moderator
      bot          4                 lin
    Edits to review:
      edit   relied on  status   facility  field  value
      mei#1  bot#5      current  park      phone  555

    """)
}

test "spammers are distrusted one at a time, and a late node hears it all" with scenarios {
  input = """
    nodes a b c d e
    moderator lin at b
    contributor s0 at a
    set s0 f0 hours spam
    distrust lin s0 after 0
    settle
    contributor s1 at b
    set s1 f1 hours spam
    distrust lin s1 after 0
    settle
    contributor s2 at c
    set s2 f2 hours spam
    distrust lin s2 after 0
    settle
    contributor s3 at d
    set s3 f3 hours spam
    distrust lin s3 after 0
    settle
    lift lin s1
    set s0 f1 note more spam
    settle
    nodes f
    settle
    show f

    """
  expect_output(input, options: "--crash 0", """
    == f ==
    Data:
      facility  field  edit  value
      f1        hours  s1#1  spam
    Notices in force:
      contributor  distrusted after  moderator
      s0           0                 lin
      s2           0                 lin
      s3           0                 lin
    Edits to review: none

    == Every node, once settled ==
    Data:
      facility  field  edit  value
      f1        hours  s1#1  spam
    Notices in force:
      contributor  distrusted after  moderator
      s0           0                 lin
      s2           0                 lin
      s3           0                 lin
    Edits to review: none

    """)
}

test "a node passes on a reopen, though it missed the decision before it" with scenarios {
  input = """
    nodes a b c
    contributor bot at a
    contributor ann at a
    moderator lin at a
    set bot park toilets 400
    set ann park note paper for 400
    distrust lin bot after 0
    settle
    partition c
    approve lin ann#1
    wait 50
    approve lin ann#1
    reopen lin ann#1
    wait 30
    partition a
    wait 1000
    show b
    show c

    """
  expect_output(input, options: "--seed 653", """
    == b ==
    Data:
      facility  field  edit   value
      park      note   ann#1  paper for 400
    Notices in force:
      contributor  distrusted after  moderator
      bot          0                 lin
    Edits to review:
      edit   relied on  status   facility  field  value
      ann#1  bot#1      current  park      note   paper for 400

    == c ==
    Data:
      facility  field  edit   value
      park      note   ann#1  paper for 400
    Notices in force:
      contributor  distrusted after  moderator
      bot          0                 lin
    Edits to review:
      edit   relied on  status   facility  field  value
      ann#1  bot#1      current  park      note   paper for 400

    == Every node, once settled ==
    Data:
      facility  field  edit   value
      park      note   ann#1  paper for 400
    Notices in force:
      contributor  distrusted after  moderator
      bot          0                 lin
    Edits to review:
      edit   relied on  status   facility  field  value
      ann#1  bot#1      current  park      note   paper for 400

    """)
}

test "a node passes on a fresh approval, though it missed the decision before it" with scenarios {
  input = """
    nodes a b c
    contributor bot at a
    contributor ann at a
    moderator lin at a
    set bot park toilets 400
    set ann park note paper for 400
    distrust lin bot after 0
    approve lin ann#1
    settle
    partition c
    reopen lin ann#1
    wait 50
    approve lin ann#1
    approve lin ann#1
    wait 30
    partition a
    wait 1000
    show b
    show c

    """
  expect_output(input, options: "--seed 3381", """
    == b ==
    Data:
      facility  field  edit   value
      park      note   ann#1  paper for 400
    Notices in force:
      contributor  distrusted after  moderator
      bot          0                 lin
    Edits to review: none
    Approvals:
      edit   moderator
      ann#1  lin

    == c ==
    Data:
      facility  field  edit   value
      park      note   ann#1  paper for 400
    Notices in force:
      contributor  distrusted after  moderator
      bot          0                 lin
    Edits to review: none
    Approvals:
      edit   moderator
      ann#1  lin

    == Every node, once settled ==
    Data:
      facility  field  edit   value
      park      note   ann#1  paper for 400
    Notices in force:
      contributor  distrusted after  moderator
      bot          0                 lin
    Edits to review: none
    Approvals:
      edit   moderator
      ann#1  lin

    """)
}
