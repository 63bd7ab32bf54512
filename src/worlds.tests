import ./logic { has_members }

test "universal statements need nobody" {
  expect satisfying([Statement(:all_are, :left, :middle)]) == []
}

test "one person serves several statements when that's allowed" {
  expect satisfying([has_members(:left), has_members(:right)]) == [:left_right]
  expect satisfying([has_members(:left), has_members(:right), Statement(:none_are, :left, :right)])
    == [:left_only, :right_only]
}

test "no world has both a statement and its denial" (statement: Statement) {
  expect satisfying([statement, statement.denial()]) is none
}
