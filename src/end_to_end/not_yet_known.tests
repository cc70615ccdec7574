// Which edits a node lists as not yet known while it's catching up. In each test, the seed decides
// what has reached taipei when it's shown.
import server/scenarios
import ../main { expect_output }

// Both nodes hold the bot's edit after this.
const opening = """
  nodes tainan taipei
  contributor bot at tainan
  contributor bo at tainan
  contributor ann at tainan
  contributor cy at tainan
  moderator lin at taipei
  set bot park toilets 400
  settle

  """

test "a node that lacks the edit in between doesn't vouch for the one that was built on it"
    with scenarios {
  lines = """
    set bo park toilets 401
    set ann park note paper for all 401
    distrust lin bot after 0
    wait 5
    show taipei
    """
  expect_output("{opening}{lines}\n", options: "--seed 6 --crash 0", """
    == taipei ==
    Data:
      facility  field  edit   value
      park      note   ann#1  paper for all 401
    Notices in force:
      contributor  distrusted after  moderator
      bot          0                 lin
    Edits to review: none
    Not yet known:
      edit   waiting for  status   facility  field  value
      ann#1  bo#1         current  park      note   paper for all 401

    == Every node, once settled ==
    Data:
      facility  field    edit   value
      park      note     ann#1  paper for all 401
      park      toilets  bo#1   401
    Notices in force:
      contributor  distrusted after  moderator
      bot          0                 lin
    Edits to review:
      edit   relied on  status   facility  field    value
      ann#1  bo#1       current  park      note     paper for all 401
      bo#1   bot#1      current  park      toilets  401

    """)
}

test "an edit is only not yet known while a notice is in force, and a restart doesn't change that"
    with scenarios {
  lines = """
    set bo park toilets 401
    set ann park note paper for all 401
    wait 4
    show taipei
    distrust lin bot after 0
    crash taipei
    restart taipei
    show taipei
    lift lin bot
    show taipei
    """
  expect_output("{opening}{lines}\n", options: "--seed 5 --crash 0", """
    == taipei ==
    Data:
      facility  field    edit   value
      park      note     ann#1  paper for all 401
      park      toilets  bot#1  400
    Notices in force: none
    Edits to review: none

    == taipei ==
    Data:
      facility  field  edit   value
      park      note   ann#1  paper for all 401
    Notices in force:
      contributor  distrusted after  moderator
      bot          0                 lin
    Edits to review: none
    Not yet known:
      edit   waiting for  status   facility  field  value
      ann#1  bo#1         current  park      note   paper for all 401

    == taipei ==
    Data:
      facility  field    edit   value
      park      note     ann#1  paper for all 401
      park      toilets  bot#1  400
    Notices in force: none
    Edits to review: none

    == Every node, once settled ==
    Data:
      facility  field    edit   value
      park      note     ann#1  paper for all 401
      park      toilets  bo#1   401
    Notices in force: none
    Edits to review: none

    """)
}

test "a notice about anybody is enough, and a distrusted edit is never not yet known"
    with scenarios {
  lines = """
    set bo park toilets 401
    set ann park note paper for all 401
    set cy park hours 9-17
    distrust lin cy after 0
    wait 4
    show taipei
    """
  expect_output("{opening}{lines}\n", options: "--seed 9 --crash 0", """
    == taipei ==
    Data:
      facility  field    edit   value
      park      note     ann#1  paper for all 401
      park      toilets  bot#1  400
    Notices in force:
      contributor  distrusted after  moderator
      cy           0                 lin
    Edits to review: none
    Not yet known:
      edit   waiting for  status   facility  field  value
      ann#1  bo#1         current  park      note   paper for all 401

    == Every node, once settled ==
    Data:
      facility  field    edit   value
      park      note     ann#1  paper for all 401
      park      toilets  bo#1   401
    Notices in force:
      contributor  distrusted after  moderator
      cy           0                 lin
    Edits to review: none

    """)
}

test "an edit waits for one that's not yet known, even if that one was replaced" with scenarios {
  lines = """
    set bo park toilets 401
    set ann park toilets 402
    set cy park toilets 403
    clear cy park toilets
    set ann pool hours 6-22
    set cy pool note closed on Mondays
    distrust lin bot after 0
    wait 4
    show taipei
    """
  expect_output("{opening}{lines}\n", options: "--seed 9 --crash 0", """
    == taipei ==
    Data:
      facility  field  edit   value
      pool      hours  ann#2  6-22
      pool      note   cy#3   closed on Mondays
    Notices in force:
      contributor  distrusted after  moderator
      bot          0                 lin
    Edits to review: none
    Not yet known:
      edit   waiting for  status    facility  field    value
      ann#1  bo#1         replaced  park      toilets  402
      cy#1   ann#1        replaced  park      toilets  403
      cy#2   cy#1         current   park      toilets  (cleared)

    == Every node, once settled ==
    Data:
      facility  field  edit   value
      pool      hours  ann#2  6-22
      pool      note   cy#3   closed on Mondays
    Notices in force:
      contributor  distrusted after  moderator
      bot          0                 lin
    Edits to review:
      edit   relied on  status    facility  field    value
      ann#1  bo#1       replaced  park      toilets  402
      bo#1   bot#1      replaced  park      toilets  401
      cy#1   ann#1      replaced  park      toilets  403
      cy#2   cy#1       current   park      toilets  (cleared)

    """)
}

test "an edit that's up for review isn't also not yet known, though it relied on a missing one"
    with scenarios {
  lines = """
    set bo park hours 9-17
    set ann park note paper for all 400
    set ann pool hours 6-22
    set bo 圖書館 hours 8-21
    set ann 圖書館 phone 2700-1234
    set ann 圖書館 note 週一休館
    distrust lin bot after 0
    wait 5
    show taipei
    """
  expect_output("{opening}{lines}\n", options: "--seed 6 --crash 0", """
    == taipei ==
    Data:
      facility  field  edit   value
      park      note   ann#1  paper for all 400
      pool      hours  ann#2  6-22
      圖書館    note   ann#4  週一休館
      圖書館    phone  ann#3  2700-1234
    Notices in force:
      contributor  distrusted after  moderator
      bot          0                 lin
    Edits to review:
      edit   relied on  status   facility  field  value
      ann#1  bot#1      current  park      note   paper for all 400
    Not yet known:
      edit   waiting for  status   facility  field  value
      ann#3  bo#2         current  圖書館    phone  2700-1234
      ann#4  ann#3 bo#2   current  圖書館    note   週一休館

    == Every node, once settled ==
    Data:
      facility  field  edit   value
      park      hours  bo#1   9-17
      park      note   ann#1  paper for all 400
      pool      hours  ann#2  6-22
      圖書館    hours  bo#2   8-21
      圖書館    note   ann#4  週一休館
      圖書館    phone  ann#3  2700-1234
    Notices in force:
      contributor  distrusted after  moderator
      bot          0                 lin
    Edits to review:
      edit   relied on   status   facility  field  value
      ann#1  bo#1 bot#1  current  park      note   paper for all 400
      bo#1   bot#1       current  park      hours  9-17

    """)
}

test "a missing edit puts what relied on it up for review just while a notice covers it"
    with scenarios {
  lines = """
    set bo park toilets 401
    set ann park note paper for all 401
    distrust lin bot after 0
    wait 5
    distrust lin bo after 0
    show taipei
    narrow lin bo after 1
    show taipei
    """
  expect_output("{opening}{lines}\n", options: "--seed 6 --crash 0", """
    == taipei ==
    Data:
      facility  field  edit   value
      park      note   ann#1  paper for all 401
    Notices in force:
      contributor  distrusted after  moderator
      bo           0                 lin
      bot          0                 lin
    Edits to review:
      edit   relied on  status   facility  field  value
      ann#1  bo#1       current  park      note   paper for all 401

    == taipei ==
    Data:
      facility  field  edit   value
      park      note   ann#1  paper for all 401
    Notices in force:
      contributor  distrusted after  moderator
      bo           1                 lin
      bot          0                 lin
    Edits to review: none
    Not yet known:
      edit   waiting for  status   facility  field  value
      ann#1  bo#1         current  park      note   paper for all 401

    == Every node, once settled ==
    Data:
      facility  field    edit   value
      park      note     ann#1  paper for all 401
      park      toilets  bo#1   401
    Notices in force:
      contributor  distrusted after  moderator
      bo           1                 lin
      bot          0                 lin
    Edits to review:
      edit   relied on  status   facility  field    value
      ann#1  bo#1       current  park      note     paper for all 401
      bo#1   bot#1      current  park      toilets  401

    """)
}

test "an approved edit is not yet known while the node lacks what it relied on" with scenarios {
  lines = """
    set bot park toilets 400
    settle
    set bo park toilets 401
    set ann park note paper for all 401
    distrust lin bot after 0
    wait 5
    lift lin bot
    distrust lin bo after 0
    approve lin ann#1
    distrust lin bot after 0
    show taipei
    """
  expect_output("{opening}{lines}\n", options: "--seed 6 --crash 0", """
    == taipei ==
    Data:
      facility  field  edit   value
      park      note   ann#1  paper for all 401
    Notices in force:
      contributor  distrusted after  moderator
      bo           0                 lin
      bot          0                 lin
    Edits to review: none
    Not yet known:
      edit   waiting for  status   facility  field  value
      ann#1  bo#1         current  park      note   paper for all 401
    Approvals:
      edit   moderator
      ann#1  lin

    == Every node, once settled ==
    Data:
      facility  field  edit   value
      park      note   ann#1  paper for all 401
    Notices in force:
      contributor  distrusted after  moderator
      bo           0                 lin
      bot          0                 lin
    Edits to review:
      edit   relied on  status   facility  field  value
      ann#1  bo#1       current  park      note   paper for all 401
    Approvals:
      edit   moderator
      ann#1  lin

    """)
}

test "an edit that's not yet known is current if only repeats have followed it" with scenarios {
  input = """
    nodes tainan taipei
    contributor bot at tainan
    contributor bo at tainan
    contributor ann at tainan
    moderator lin at taipei
    set bot park toilets 400
    settle
    set bo park toilets 401
    set ann park note paper for all 400
    set ann park note paper for all 400
    distrust lin bot after 0
    wait 5
    show taipei

    """
  expect_output(input, options: "--seed 6 --crash 0", """
    == taipei ==
    Data:
      facility  field  edit   value
      park      note   ann#1  paper for all 400
    Notices in force:
      contributor  distrusted after  moderator
      bot          0                 lin
    Edits to review: none
    Not yet known:
      edit   waiting for  status   facility  field  value
      ann#1  bo#1         current  park      note   paper for all 400
      ann#2  ann#1 bo#1   current  park      note   paper for all 400

    == Every node, once settled ==
    Data:
      facility  field    edit   value
      park      note     ann#1  paper for all 400
      park      toilets  bo#1   401
    Notices in force:
      contributor  distrusted after  moderator
      bot          0                 lin
    Edits to review:
      edit   relied on   status   facility  field    value
      ann#1  bo#1        current  park      note     paper for all 400
      ann#2  ann#1 bo#1  current  park      note     paper for all 400
      bo#1   bot#1       current  park      toilets  401

    """)
}
