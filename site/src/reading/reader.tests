import ../rules/complex { Complex }

test "text from Windows or a PDF is read" {
  :readable(Contents { channels: [file], .. }) =
    read("\u{feff}POLES\u{a0}1\r\n−2 0\r\n") else panic("It should be read.")
  expect file.poles.map(pole => pole.at) == [Complex(-2.0, 0.0)]
}

expect read("Poles: {"-1, ".repeat(max_count)}") is :readable(_)
expect read("Poles: {"-1, ".repeat(max_count + 1)}") is :unreadable(_)

test "a comment ends at a bare carriage return" {
  :readable(Contents { channels: [file], .. }) =
    read("Poles: -1 # The filter.\r500") else panic("It should be read.")
  expect file.flags() == [:unstable_pole(1)]
}

test "a stage that isn't plotted has the same limit on its poles" {
  count = each(max_count, max_count + 1)
  sensor = "B053F03 Type: A\nB053F04 Stage: 1\nB053F05 In: M/S\n"
  filter = "B053F03 Type: D\nB053F04 Stage: 2\n{"B053F15-18 0 0.5 0\n".repeat(count)}"
  expect (read(sensor + filter) is :readable(_)) == (count == max_count)
}
