// Kills, power cuts, disk errors and lost output.
import server/scenarios { check_all_or_nothing }
import ./helpers { Writer, docket, readers, with_council, with_empty_disk, with_two_proposals }

// A command may succeed without its checkpoint, so that file's bytes aren't compared. The reads
// still go through it.
fn check_faults(writer: Writer, reads: [Text]) {
  check_all_or_nothing(writer.arguments, reads: reads, ignored_files: ["db/checkpoint"])
}

test "whatever fails, a command is done completely or not at all" with scenarios {
  set_time_limit(300s)
  with_two_proposals(() => check_faults(each(Writer.all), readers))
}

test "whatever fails, a store is made completely or not at all" with scenarios {
  with_empty_disk(() => check_all_or_nothing("db init", reads: ["db tables"]))
}

test "the first change, which starts the journal and the checkpoint, is all or nothing"
    with scenarios {
  with_empty_disk(() => {
    _ = docket("init")
    check_faults(:create_table, ["db tables"])
  })
}

test "a command whose output pipe is closed ends quietly, and is still carried out" with scenarios {
  with_council(() => {
    command = scenarios.start_command("db exec --by Dee", has_piped_output: true)
    command.close_output()
    command.type_text("delete from items")
    command.close_input()
    expect command.wait_for_exit(10s) == 141
    expect command.stderr() == ""
    expect docket("rows items") == ""
  })
}
