test "a line can have 1,024 bytes besides its ending, however it's split" {
  (size, ending) = (each(1024, 1025), each("\n", "\r\n"))
  sent = concat(["report".pad_end(size), ending])
  var input = copy sent[..sent.size - 1]
  expect take_line(edit input) == if size == 1024 { none } else { some(Command.bad) }
  input.push('\n')
  expect take_line(edit input) == if size == 1024 { Command.report } else { Command.bad }
}
