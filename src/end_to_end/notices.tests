// What `distrust`, `narrow` and `lift` do to the data and to the edits to review.
import server/scenarios
import ../main { expect_mistake, expect_output }
import ../samples { two_moderators }

test "an edit past a notice's end shows, and may need review" with scenarios {
  lines = """
    set bot park toilets 4
    set bot park toilets 400
    set bot pool lanes 600
    set bot park hours 06:00-22:00
    set bot zoo hours 09:00-17:00
    settle
    distrust lin bot after 2 through 3
    distrust lin bot after 1 through 4
    show taipei
    narrow lin bot after 1 through 3
    """
  expect_output("{two_moderators}{lines}\n", options: "", """
    == taipei ==
    Data:
      facility  field    edit   value
      park      toilets  bot#1  4
      zoo       hours    bot#5  09:00-17:00
    Notices in force:
      contributor  distrusted after  moderator
      bot          1 through 4       lin
    Edits to review: none

    == Every node, once settled ==
    Data:
      facility  field    edit   value
      park      hours    bot#4  06:00-22:00
      park      toilets  bot#1  4
      zoo       hours    bot#5  09:00-17:00
    Notices in force:
      contributor  distrusted after  moderator
      bot          1 through 3       lin
    Edits to review:
      edit   relied on  status   facility  field  value
      bot#4  bot#2      current  park      hours  06:00-22:00

    """)
}

test "narrow can't take away a notice's end" with scenarios {
  expect_mistake(
    "{two_moderators}distrust lin bot after 1 through 4\nnarrow lin bot after 2\n",
    "line 8: narrow has to leave out some of the notice's numbers, and add none",
  )
}

test "notices cover edits that are made later, and lifting one leaves the other in force"
    with scenarios {
  input = """
    nodes a b
    contributor bot at a
    contributor wu at a
    moderator wu at b
    moderator lin at a
    distrust wu bot after 2
    distrust lin bot after 0
    settle
    set bot park toilets 4
    set bot park toilets 5
    set bot park toilets 400
    set wu pool hours 6-22
    clear wu pool hours
    show a
    lift lin bot

    """
  expect_output(input, options: "", """
    == a ==
    Data: none
    Notices in force:
      contributor  distrusted after  moderator
      bot          0                 lin
      bot          2                 wu
    Edits to review: none

    == Every node, once settled ==
    Data:
      facility  field    edit   value
      park      toilets  bot#2  5
    Notices in force:
      contributor  distrusted after  moderator
      bot          2                 wu
    Edits to review: none

    """)
}
