// How `duplicates`, `possible` and `report` follow the decisions.
import server/scenarios
import /src/main { expect_output }

test "only same links the contacts of a group that would hold a different pair" with scenarios {
  typed = """
    id,name,confirmed
    1,John Smith,
    2,John Smith,
    3,JOHN SMITH,
    4,Mr John Smith,
    5,Helen Price,
    6,Helen Price BSc,
    7,"Price, Helen",
    8,Jo Lee,
    9,J. Lee,

    """

  decided = """
    ID_1,id_2,Decision,note
    1,2,different,two towns
    4,2,SAME,
    6,7,same,
    7,6,same,
    8,9,,ask her

    """

  expected = """
    group,id,name,confirmed
    1,2,John Smith,
    1,4,Mr. John Smith,
    2,5,Helen Price,
    2,6,Helen Price BSc,
    2,7,Helen Price,

    """

  expect_output("duplicates", typed, expected, decided: decided)
}

test "only same links the contacts of a group that would hold two suffixes" with scenarios {
  typed = """
    id,name,confirmed
    1,Walter Pruitt,
    2,Walter Pruitt,
    3,Walter Pruitt Jr.,
    4,Walter Pruitt Sr.,
    5,"walter pruitt, jr",

    """

  decided = """
    decision,id_1,id_2
    same,1,3
    same,2,4

    """

  expected = """
    group,id,name,confirmed
    1,1,Walter Pruitt,
    1,3,Walter Pruitt Jr.,
    2,2,Walter Pruitt,
    2,4,Walter Pruitt Sr.,

    """

  expect_output("duplicates", typed, expected, decided: decided)
}

test "possible leaves out what's decided, and asks about matches that no longer count"
    with scenarios {
  typed = """
    id,name,confirmed
    1,John Smith,
    2,John Smith,
    3,john smith,yes
    4,Helen Price,
    5,"Price, Helen",
    6,H. Price,
    7,Hugh Price,

    """

  decided = """
    decision,id_1,id_2,name_1,name_2,confirmed_1,confirmed_2
    different,1,2,John Smith,John Smith,,
    different,5,6,Helen Price,H. Price,,
    ,6,7,H. Price,Hugh Price,,

    """

  expected = """
    decision,id_1,id_2,name_1,name_2,confirmed_1,confirmed_2
    ,1,3,John Smith,john smith,,yes
    ,2,3,John Smith,john smith,,yes
    ,6,7,H. Price,Hugh Price,,

    """

  expect_output("possible", typed, expected, decided: decided)
}

test "the report's new groups follow the decisions, and its old ones don't" with scenarios {
  typed = """
    id,name,confirmed
    1,John Smith,
    2,John Smith,
    3,Helen Price,
    4,Helen Hart,

    """

  decided = """
    decision,id_1,id_2
    different,1,2
    same,3,4

    """

  expected = """
    Contacts: 4

    Changed spellings: 0

    Groups that would merge: 1
      1.    3  Helen Price
      with  4  Helen Hart

    Groups that would split: 1
      1.    1  John Smith
      from  2  John Smith

    Unclear names, left as typed: 0

    """

  expect_output("report", typed, expected, decided: decided)
}
