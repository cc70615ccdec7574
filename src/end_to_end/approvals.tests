// What `approve` and `reopen` do to the edits to review.
import server/scenarios
import ../main { expect_mistake, expect_output }
import ../samples { two_moderators }

test "a mended import's correction shows, and an approval clears what was listed through its edit"
    with scenarios {
  lines = """
    set bot park toilets 4
    set bot park toilets 400
    set ann park note bring paper
    settle
    distrust lin bot after 1
    set bo park hours 06:00-22:00
    settle
    set bot park toilets 5
    settle
    show taipei
    narrow lin bot after 1 through 2
    approve lin ann#1
    set bo park phone 06-2991111
    """
  expect_output("{two_moderators}{lines}\n", options: "", """
    == taipei ==
    Data:
      facility  field    edit   value
      park      hours    bo#1   06:00-22:00
      park      note     ann#1  bring paper
      park      toilets  bot#1  4
    Notices in force:
      contributor  distrusted after  moderator
      bot          1                 lin
    Edits to review:
      edit   relied on  status   facility  field  value
      ann#1  bot#2      current  park      note   bring paper
      bo#1   ann#1      current  park      hours  06:00-22:00

    == Every node, once settled ==
    Data:
      facility  field    edit   value
      park      hours    bo#1   06:00-22:00
      park      note     ann#1  bring paper
      park      phone    bo#2   06-2991111
      park      toilets  bot#3  5
    Notices in force:
      contributor  distrusted after  moderator
      bot          1 through 2       lin
    Edits to review: none
    Approvals:
      edit   moderator
      ann#1  lin

    """)
}

test "an edit can't be approved before it reaches the moderator's node" with scenarios {
  lines = """
    set bot park toilets 400
    settle
    set ann park note bring paper
    distrust lin bot after 0
    approve lin ann#1
    """
  expect_mistake(
    "{two_moderators}{lines}\n",
    "line 11: the moderator's node doesn't hold that edit",
  )
}

test "an approval outlasts its notice, and a wider notice brings its edit back" with scenarios {
  lines = """
    set bot park toilets 40
    set bot park toilets 400
    set ann park note bring paper
    settle
    distrust lin bot after 1
    approve lin ann#1
    lift lin bot
    show taipei
    distrust wu bot after 1
    settle
    show tainan
    distrust wu bot after 0
    """
  expect_output(
    "{two_moderators}{lines}\n",
    options: "--seed 7 --loss 60 --repeat 30 --crash 10",
    """
      == taipei ==
      Data:
        facility  field    edit   value
        park      note     ann#1  bring paper
        park      toilets  bot#2  400
      Notices in force: none
      Edits to review: none

      == tainan ==
      Data:
        facility  field    edit   value
        park      note     ann#1  bring paper
        park      toilets  bot#1  40
      Notices in force:
        contributor  distrusted after  moderator
        bot          1                 wu
      Edits to review: none
      Approvals:
        edit   moderator
        ann#1  lin

      == Every node, once settled ==
      Data:
        facility  field  edit   value
        park      note   ann#1  bring paper
      Notices in force:
        contributor  distrusted after  moderator
        bot          0                 wu
      Edits to review:
        edit   relied on  status   facility  field  value
        ann#1  bot#2      current  park      note   bring paper
      Approvals:
        edit   moderator
        ann#1  lin

      """,
  )
}

test "an approval doesn't answer for its own edit, once that's distrusted" with scenarios {
  lines = """
    contributor team#2 at tainan
    set bot park toilets 400
    set team#2 park toilets 401
    settle
    set bo park note paper for 401
    distrust lin bot after 0
    approve lin team#2#1
    show taipei
    distrust wu team#2 after 0
    """
  expect_output("{two_moderators}{lines}\n", options: "", """
    == taipei ==
    Data:
      facility  field    edit      value
      park      note     bo#1      paper for 401
      park      toilets  team#2#1  401
    Notices in force:
      contributor  distrusted after  moderator
      bot          0                 lin
    Edits to review: none
    Approvals:
      edit      moderator
      team#2#1  lin

    == Every node, once settled ==
    Data:
      facility  field  edit  value
      park      note   bo#1  paper for 401
    Notices in force:
      contributor  distrusted after  moderator
      bot          0                 lin
      team#2       0                 wu
    Edits to review:
      edit  relied on  status   facility  field  value
      bo#1  team#2#1   current  park      note   paper for 401
    Approvals:
      edit      moderator
      team#2#1  lin

    """)
}

test "approvals survive a crash, and reopening leaves another moderator's standing" with scenarios {
  lines = """
    set bot park toilets 400
    set ann park toilets 401
    set ann park note paper for 401
    settle
    distrust lin bot after 0
    settle
    partition taipei
    approve lin ann#1
    approve lin ann#2
    approve wu ann#2
    crash taipei
    restart taipei
    show taipei
    settle
    reopen lin ann#1
    reopen lin ann#2
    """
  expect_output("{two_moderators}{lines}\n", options: "", """
    == taipei ==
    Data:
      facility  field    edit   value
      park      note     ann#2  paper for 401
      park      toilets  ann#1  401
    Notices in force:
      contributor  distrusted after  moderator
      bot          0                 lin
    Edits to review: none
    Approvals:
      edit   moderator
      ann#1  lin
      ann#2  lin

    == Every node, once settled ==
    Data:
      facility  field    edit   value
      park      note     ann#2  paper for 401
      park      toilets  ann#1  401
    Notices in force:
      contributor  distrusted after  moderator
      bot          0                 lin
    Edits to review:
      edit   relied on  status   facility  field    value
      ann#1  bot#1      current  park      toilets  401
    Approvals:
      edit   moderator
      ann#2  wu

    """)
}
