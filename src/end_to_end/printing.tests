// How a report's cells are printed and lined up.
import server/scenarios
import ../main { expect_output }

test "a cell of 120 columns sets its column's width, and one of 121 doesn't" with scenarios {
  input = """
    nodes a
    contributor mei at a
    set mei park hours 9-5
    set mei xxxxxxxxxxxxxxxxxxxxxxxxxxxxxxxxxxxxxxxxxxxxxxxxxxxxxxxxxxxxxxxxxxxxxxxxxxxxxxxxxxxxxxxxxxxxxxxxxxxxxxxxxxxxxxxxxxxxxxxx hours 8-4
    set mei yyyyyyyyyyyyyyyyyyyyyyyyyyyyyyyyyyyyyyyyyyyyyyyyyyyyyyyyyyyyyyyyyyyyyyyyyyyyyyyyyyyyyyyyyyyyyyyyyyyyyyyyyyyyyyyyyyyyyyyyy hours 7-3

    """
  expect_output(input, options: "", """
    == Every node, once settled ==
    Data:
      facility                                                                                                                  field  edit   value
      park                                                                                                                      hours  mei#1  9-5
      xxxxxxxxxxxxxxxxxxxxxxxxxxxxxxxxxxxxxxxxxxxxxxxxxxxxxxxxxxxxxxxxxxxxxxxxxxxxxxxxxxxxxxxxxxxxxxxxxxxxxxxxxxxxxxxxxxxxxxxx  hours  mei#2  8-4
      yyyyyyyyyyyyyyyyyyyyyyyyyyyyyyyyyyyyyyyyyyyyyyyyyyyyyyyyyyyyyyyyyyyyyyyyyyyyyyyyyyyyyyyyyyyyyyyyyyyyyyyyyyyyyyyyyyyyyyyyy  hours  mei#3  7-3
    Notices in force: none
    Edits to review: none

    """)
}

test "a Chinese character counts as two columns toward a wide cell" with scenarios {
  input = """
    nodes a
    contributor mei at a
    set mei 公園 hours 9-5
    set mei 館館館館館館館館館館館館館館館館館館館館館館館館館館館館館館館館館館館館館館館館館館館館館館館館館館館館館館館館館館館館館 note open
    set mei 公園 zzzzzzzzzzzzzzzzzzzzzzzzzzzzzzzzzzzzzzzzzzzzzzzzzzzzzzzzzzzzzzzzzzzzzzzzzzzzzzzzzzzzzzzzzzzzzzzzzzzzzzzzzzzzzzzzzzzzzzzzzzzzzzzzzz yes

    """
  expect_output(input, options: "", """
    == Every node, once settled ==
    Data:
      facility  field  edit   value
      公園      hours  mei#1  9-5
      公園      zzzzzzzzzzzzzzzzzzzzzzzzzzzzzzzzzzzzzzzzzzzzzzzzzzzzzzzzzzzzzzzzzzzzzzzzzzzzzzzzzzzzzzzzzzzzzzzzzzzzzzzzzzzzzzzzzzzzzzzzzzzzzzzzzz  mei#3  yes
      館館館館館館館館館館館館館館館館館館館館館館館館館館館館館館館館館館館館館館館館館館館館館館館館館館館館館館館館館館館館館  note   mei#2  open
    Notices in force: none
    Edits to review: none

    """)
}

test "a wide list of edits that were relied on doesn't widen the other rows" with scenarios {
  input = """
    nodes a
    contributor importer at a
    contributor ann at a
    moderator lin at a
    set importer park toilets 400
    set ann park note paper
    set importer hours f1 9-5
    set importer hours f2 9-5
    set importer hours f3 9-5
    set importer hours f4 9-5
    set importer hours f5 9-5
    set importer hours f6 9-5
    set importer hours f7 9-5
    set importer hours f8 9-5
    set importer hours f9 9-5
    set importer hours f10 9-5
    set importer hours f11 9-5
    set importer hours f12 9-5
    set ann hours f1 9-6
    distrust lin importer after 0

    """
  expect_output(input, options: "", """
    == Every node, once settled ==
    Data:
      facility  field  edit   value
      hours     f1     ann#2  9-6
      park      note   ann#1  paper
    Notices in force:
      contributor  distrusted after  moderator
      importer     0                 lin
    Edits to review:
      edit   relied on   status   facility  field  value
      ann#1  importer#1  current  park      note   paper
      ann#2  importer#2 importer#3 importer#4 importer#5 importer#6 importer#7 importer#8 importer#9 importer#10 importer#11 importer#12 importer#13  current  hours     f1     9-6

    """)
}

test "a tab is replaced, and a direction mark is left out though it makes a new value"
    with scenarios {
  input = """
    nodes a
    contributor mei at a
    contributor bot at a
    set mei park hours 9-5
    set bot park hours \u{200e}9-5
    set mei park note a\tb

    """
  expect_output(input, options: "", """
    == Every node, once settled ==
    Data:
      facility  field  edit   value
      park      hours  bot#1  9-5
      park      note   mei#2  a\u{fffd}b
    Notices in force: none
    Edits to review: none

    """)
}
