import ../rules/fixtures { walk }

test "the longest walk stops at anything that isn't travel" {
  session = walk(":home Tab:news Space:news Tab:about H:title Down:intro Enter:intro")
  expect longest_walk(session) == Stretch { from: 2, to: 5 }
}
