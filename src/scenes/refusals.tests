// Runs that give no report, though no file changes.
import glue
import server/scenarios { run_command, write_file }
import ../helpers { framed }
import ../old_codec { OldCodec, OldRecord }
import ./inputs { packed }
import ./tool { refusal, with_tool }

test "bad input gives no report" with scenarios {
  with_tool(() => {
    whole = framed(2, [1, 'f', 7])
    write_file("whole", whole)
    write_file("cut", whole + whole[..8])
    write_file("goals", "f p99 250\n")
    expect run_command("whole cut") == refusal(2, "cut: byte 12: the record is cut short")
    expect run_command("whole ./whole") == refusal(2, "./whole: this file was already given")
    expect run_command("whole gone") == refusal(2, "\"gone\": no such file or folder")
    expect run_command("-t goals whole")
      == refusal(2, "goals: line 1: expected a time such as 250ms or 1.5s")
  })
}

test "a file that's named twice is refused by its second name, as that was typed" with scenarios {
  with_tool(() => {
    write_file("days/monday", "")
    expect run_command("days/monday days/./monday")
      == refusal(2, "days/./monday: this file was already given")
  })
}

test "a second targets file is refused, since it would hide the first one's misses" with scenarios {
  with_tool(() => {
    write_file("strict", "f p99 1ms\n")
    write_file("lax", "* p99 1h\n")
    expect run_command("-t strict --targets lax", packed("f", 1, [(10_000, 1)]))
      == refusal(2, "--targets was given twice (see --help)")
  })
}

test "a disagreement with the old decoder gives no report" with scenarios {
  OldCodec.decode.answer_next([])
  with_tool(() => {
    expect run_command("", framed(2, [1, 'f', 7]))
      == refusal(4, "standard input: byte 0: the old decoder reads this record of f differently")
  })
}

test "a record that only the old decoder refuses gives no report" with scenarios {
  OldCodec.decode.answer_next(glue.LibraryError { message: "histpack: invalid counters" })
  with_tool(() => {
    expect run_command("", framed(2, [1, 'f', 7])) == refusal(
      4,
      "standard input: byte 0: the old decoder refuses this record: histpack: invalid counters",
    )
  })
}

test "a record that only the old decoder accepts is a disagreement" with scenarios {
  OldCodec.decode.answer_next([OldRecord { function: "f", buckets: [] }])
  with_tool(() => {
    reason = "the record has an unknown bucket layout"
    expect run_command("", framed(4, [1, 'f']))
      == refusal(4, "standard input: byte 0: only the old decoder accepts this record: {reason}")

    // The real one refuses it too.
    expect run_command("", framed(4, [1, 'f'])) == refusal(2, "standard input: byte 0: {reason}")
  })
}

test "a file that can't be read isn't taken for an empty one" with scenarios {
  with_tool(() => {
    write_file("days/monday", framed(2, [1, 'f', 7]))
    expect run_command("days/monday days") == refusal(2, "\"days\": it's a folder")
    expect run_command("-t gone days/monday") == refusal(2, "\"gone\": no such file or folder")
  })
}

test "a file that stays cut short is reported ahead of a later file's fault" with scenarios {
  with_tool(() => {
    whole = framed(2, [1, 'f', 7])
    write_file("cut", whole + whole[..8])
    write_file("later", each(whole[8..] + whole, framed(4, [1, 'f']), whole[..3]))
    expect run_command("cut later") == refusal(2, "cut: byte 12: the record is cut short")
  })
}
