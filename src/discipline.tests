// Returns the modes that a terminal starts with, less these flags.
fn without(flags: [exec.TerminalFlag]) -> TerminalModes {
  var modes = TerminalModes {}
  modes.set(flags, false)
  modes
}

test "a signal may always act unread, but is waited for if isig is off" {
  signal = each("\u{3}", "\u{1c}", "\u{1a}")
  for modes in [without([]), without([:icanon]), without([:icanon, :isig])] {
    expect may_act_unread(signal, modes) and not is_consumed(signal, modes)
  }

  expect bytes_passed_on(signal, without([:icanon])) == 0
  expect bytes_passed_on(signal, without([:icanon, :isig])) == 1
}

test "Ctrl-D acts unread only in line mode" {
  expect may_act_unread("\u{4}", without([]))
  expect not may_act_unread("\u{4}", without([:icanon]))
}

test "line mode takes the keys that edit a line, and iexten adds three" {
  basic = each("\u{7f}", "\u{15}")
  extended = each("\u{17}", "\u{16}", "\u{12}")
  expect is_consumed(basic, without([:iexten])) and not is_consumed(basic, without([:icanon]))
  expect is_consumed(extended, without([])) and not is_consumed(extended, without([:iexten]))
  expect not is_consumed(extended, without([:icanon]))
}

test "Ctrl-S and Ctrl-Q are plain keys only without flow control" {
  flowing = without([:icanon])
  expect stops_output(:ctrl('s'), flowing) and not stops_output(:ctrl('q'), flowing)
  expect is_consumed("\u{11}", flowing) and bytes_passed_on("\u{11}", flowing) == 0

  plain = without([:icanon, :ixon])
  expect not stops_output(:ctrl('s'), plain)
  expect not is_consumed("\u{11}", plain) and bytes_passed_on("\u{11}", plain) == 1
}

test "in line mode, only a key that ends a line is waited for" {
  expect bytes_passed_on(each("a", "\u{1b}[A", "\u{4}"), without([])) == 0
  expect bytes_passed_on(each("\r", "\n", "a\rb\rc"), without([])) == 1
}

test "a character that the program has changed is followed, except for Ctrl-S" {
  var modes = without([:icanon])
  modes.set_character(:intr, 'x')
  modes.set_character(:stop, 0x14)
  expect bytes_passed_on("x", modes) == 0 and bytes_passed_on("\u{3}", modes) == 1
  expect may_act_unread("axb", modes) and bytes_passed_on("axb", modes) == 3
  expect stops_output(:ctrl('s'), modes) and not stops_output(:ctrl('t'), modes)
}
