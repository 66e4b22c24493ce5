test "digits are a pid, and never a name" {
  expect matches(each("13", "013"), 13, "logger")
  expect not matches("13", each(1, 113, 130), "13")

  no_pid = each("0", "18446744073709551629")
  expect not matches(no_pid, 13, no_pid)
}

test "anything else is a whole name" {
  who = each("log", "Logger", "logger ", "log*", "+13", " 13", "13a", "١٣")
  expect matches(who, 14, who) and not matches(who, 13, "logger")
}
