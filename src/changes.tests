import ./server_change { ServerChange }

test "changes are read, and put in order of time" {
  expect parse_all(["cut:3@4m+20s", "crash:1@2m", "add@1m30s", "retire:2@0s"], 2) == [
    ServerChange { at: 0s, action: :retire(2) },
    ServerChange { at: 90s, action: :add },
    ServerChange { at: 2m, action: :crash(1) },
    ServerChange { at: 4m, action: :cut(3, 20s) },
  ]
}

test "a change that makes no sense is refused" {
  word = each(
    "",
    "add",
    "add@",
    "add:1@1s",
    "add@-1s",
    "add@1s+1s",
    "crash@1s",
    "crash:0@1s",
    "crash:1@1s+1s",
    "cut:1@1s",
    "cut:1@1s+-1s",
    "boom:1@1s",
  )
  expect parse_all([word], 4) fails :unreadable(_)
}

test "a change can't name a server that hasn't started" {
  expect parse_all(["add@2m", "crash:3@1m"], 2) fails :no_such_server(3, _)
}

test "a server can be added to the most that the command line can ask for" {
  expect parse_all(["add@1s"], Int.max_value()) == [ServerChange { at: 1s, action: :add }]
}
