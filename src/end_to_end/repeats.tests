// How repeats bear on the edit that's named beside a value, and on a listed edit's status.
import server/scenarios
import ../main { expect_output }

test "a rerun that changes nothing leaves each value's edit as it was" with scenarios {
  input = """
    nodes taipei tainan
    contributor mei at taipei
    contributor bot at tainan
    set mei library hours 9-5
    settle
    set bot library hours 9-5
    set bot library phone 2755-2823
    set bot park hours 9-5
    set bot library hours 9-5
    set bot library phone 2755-2823
    show tainan

    """
  expect_output(input, options: "", """
    == tainan ==
    Data:
      facility  field  edit   value
      library   hours  mei#1  9-5
      library   phone  bot#2  2755-2823
      park      hours  bot#3  9-5
    Notices in force: none
    Edits to review: none

    == Every node, once settled ==
    Data:
      facility  field  edit   value
      library   hours  mei#1  9-5
      library   phone  bot#2  2755-2823
      park      hours  bot#3  9-5
    Notices in force: none
    Edits to review: none

    """)
}

test "a value that was changed or cleared is credited to the edit that put it back" with scenarios {
  input = """
    nodes taipei tainan
    contributor mei at taipei
    contributor bot at tainan
    set mei library hours 9-5
    set mei library phone 2755-2823
    set mei library note Open daily
    set mei library address 223 Xinhai Road
    settle
    set bot library hours 9-6
    set bot library hours 9-5
    clear bot library phone
    set bot library phone 2755-2823
    set bot library note open daily
    set bot library address 223  Xinhai Road
    set mei library hours 9-5

    """
  expect_output(input, options: "", """
    == Every node, once settled ==
    Data:
      facility  field    edit   value
      library   address  bot#6  223  Xinhai Road
      library   hours    bot#2  9-5
      library   note     bot#5  open daily
      library   phone    bot#4  2755-2823
    Notices in force: none
    Edits to review: none

    """)
}

test "a node finds repeats among the edits that it has heard, whatever their authors saw"
    with scenarios {
  input = """
    nodes taipei tainan
    contributor mei at taipei
    contributor bot at tainan
    partition tainan
    set mei library hours 9-5
    set bot library hours 9-5
    set bot park toilets 4
    set mei park toilets 6
    set bot park toilets 4
    show tainan
    settle
    crash tainan
    restart tainan
    show tainan

    """
  expect_output(input, options: "--seed 7 --loss 60 --repeat 30 --crash 10", """
    == tainan ==
    Data:
      facility  field    edit   value
      library   hours    bot#1  9-5
      park      toilets  bot#2  4
    Notices in force: none
    Edits to review: none

    == tainan ==
    Data:
      facility  field    edit   value
      library   hours    mei#1  9-5
      park      toilets  bot#3  4
    Notices in force: none
    Edits to review: none

    == Every node, once settled ==
    Data:
      facility  field    edit   value
      library   hours    mei#1  9-5
      park      toilets  bot#3  4
    Notices in force: none
    Edits to review: none

    """)
}

test "an edit that only repeats have followed is current, and a repeat can be approved"
    with scenarios {
  input = """
    nodes taipei tainan
    contributor mei at taipei
    contributor bot at tainan
    contributor ann at taipei
    moderator lin at taipei
    set bot park toilets 400
    settle
    set mei park note bring paper
    set mei park note paper for all 400
    set ann park note paper for all 400
    set ann park hours 9-5
    distrust lin bot after 0
    show taipei
    approve lin ann#1

    """
  expect_output(input, options: "", """
    == taipei ==
    Data:
      facility  field  edit   value
      park      hours  ann#2  9-5
      park      note   mei#2  paper for all 400
    Notices in force:
      contributor  distrusted after  moderator
      bot          0                 lin
    Edits to review:
      edit   relied on    status    facility  field  value
      ann#1  bot#1 mei#2  current   park      note   paper for all 400
      ann#2  ann#1 bot#1  current   park      hours  9-5
      mei#1  bot#1        replaced  park      note   bring paper
      mei#2  bot#1 mei#1  current   park      note   paper for all 400

    == Every node, once settled ==
    Data:
      facility  field  edit   value
      park      hours  ann#2  9-5
      park      note   mei#2  paper for all 400
    Notices in force:
      contributor  distrusted after  moderator
      bot          0                 lin
    Edits to review:
      edit   relied on    status    facility  field  value
      ann#2  bot#1        current   park      hours  9-5
      mei#1  bot#1        replaced  park      note   bring paper
      mei#2  bot#1 mei#1  current   park      note   paper for all 400
    Approvals:
      edit   moderator
      ann#1  lin

    """)
}

test "a clear repeats a clear, but the word that's printed for one doesn't" with scenarios {
  input = """
    nodes taipei tainan
    contributor mei at taipei
    contributor bot at tainan
    contributor ann at taipei
    moderator lin at taipei
    set bot park toilets 400
    set bot pool toilets 400
    settle
    clear mei park note
    clear ann park note
    clear mei pool note
    set ann pool note (cleared)
    distrust lin bot after 0

    """
  expect_output(input, options: "", """
    == Every node, once settled ==
    Data:
      facility  field  edit   value
      pool      note   ann#2  (cleared)
    Notices in force:
      contributor  distrusted after  moderator
      bot          0                 lin
    Edits to review:
      edit   relied on    status    facility  field  value
      ann#1  bot#1 mei#1  current   park      note   (cleared)
      ann#2  bot#2 mei#2  current   pool      note   (cleared)
      mei#1  bot#1        current   park      note   (cleared)
      mei#2  bot#2        replaced  pool      note   (cleared)

    """)
}

test "work that followed a distrusted edit is listed, even if one of the two is a repeat"
    with scenarios {
  input = """
    nodes a
    contributor mei at a
    contributor bot at a
    contributor ann at a
    moderator lin at a
    set mei library hours 9-5
    set bot library hours 0-0
    set ann library hours 9-5
    set mei pool hours 6-22
    set bot pool hours 6-22
    set ann pool note caps needed
    distrust lin bot after 0
    show a
    lift lin bot

    """
  expect_output(input, options: "", """
    == a ==
    Data:
      facility  field  edit   value
      library   hours  mei#1  9-5
      pool      hours  mei#2  6-22
      pool      note   ann#2  caps needed
    Notices in force:
      contributor  distrusted after  moderator
      bot          0                 lin
    Edits to review:
      edit   relied on  status   facility  field  value
      ann#1  bot#1      current  library   hours  9-5
      ann#2  bot#2      current  pool      note   caps needed

    == Every node, once settled ==
    Data:
      facility  field  edit   value
      library   hours  ann#1  9-5
      pool      hours  mei#2  6-22
      pool      note   ann#2  caps needed
    Notices in force: none
    Edits to review: none

    """)
}
