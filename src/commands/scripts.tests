// How a script's text is read, and how it's shown.
import shlex
import system
import server/scenarios { CommandResult, run_command }
import ./helpers { docket, exec, journal_bytes, propose, refusal, with_council, with_empty_disk }

test "a script from an editor is shown as written, but can't control the terminal" with scenarios {
  with_council(() => {
    source = "\u{feff}update items\r\n\tset status = '\u{1b}[2J' where id = 1\r\n"
    expect run_command("db propose --by Ann --title Hide", input: source).exit_code == 0
    expect docket("show 1").lines()[2..] == [
      "  | update items",
      "  | \tset status = '\\u\{1b}[2J' where id = 1",
      `  update items 1: status 'open' -> '\u{1b}[2J'`,
    ]
  })
}

test "a script that's an argument has to be UTF-8, and may start with a byte-order mark"
    with scenarios {
  with_council(() => {
    latin_1 = concat(["insert into committees values ('caf", [0xe9], "', 5)"])
    expect refusal("exec --by Dee \"{system.decode_file_name(latin_1)}\"")
      == "2 can't read the script: it isn't UTF-8"
    expect exec("\u{feff}delete from items") == "commit 2: 4 rows"
  })
}

test "a script does the same as an argument as it does on standard input" (
  value: List<u8>,
  has_mark: Bool,
) with scenarios {
  // No argument can have a zero byte.
  source = concat([
    if has_mark { "\u{feff}" } else { "" },
    "insert into notes values ('",
    value.filter(byte => byte != 0),
    "')",
  ])

  with_empty_disk(() => {
    for folder in ["one", "other"] {
      _ = run_command("{folder} init")
      _ = run_command("{folder} create-table notes topic:text")
    }

    expect run_command("one exec --by Dee {shlex.join([system.decode_file_name(source)])}")
      == run_command("other exec --by Dee", input: source)
    expect run_command("one rows notes") == run_command("other rows notes")
  })
}

test "a comment that would hide a line is refused, but Windows line ends work" with scenarios {
  with_empty_disk(() => {
    expect docket("init") == "created a store"
    expect docket("create-table items id:int committee:text status:text") == "created table items"
    inserts = "-- three items\r\ninsert into items values (1, 'parks', 'open'), -- first\r\n"
      + "(2, 'parks', 'open'), (3, 'a--b\rc', 'open')\r\n"
    expect run_command("db exec --by Dee", input: inserts)
      == CommandResult { stdout: "commit 1: 3 rows\n" }

    journal = journal_bytes()
    close = "update items set status = 'closed' -- only item 1"
    expect refusal("exec --by Dee \"{close}\rwhere id = 1\"")
      == "2 line 1, column 50: end a comment with a line feed"
    clear = "delete from items -- Ann's closed ones\u{2028}where status = 'closed'\n"
    stderr = "docket: line 1, column 39: end a comment with a line feed\n"
    expect run_command("db propose --by Ann --title 'Clear closed items'", input: clear)
      == CommandResult { exit_code: 2, stderr }
    expect journal_bytes() == journal

    move = "update items set committee = 'roads'\r"
      + "where committee = 'parks' and status = 'open' -- as agreed\r"
    expect propose("Move to roads", move) == """
      proposal 1, revision 1, 0 of 1 sign-offs: Move to roads
        update items 1: committee 'parks' -> 'roads'
        update items 2: committee 'parks' -> 'roads'
      """
    expect exec("{close}\r\nwhere id = 1") == """
      commit 2: 1 row
      reran proposal 1: its effects changed, so no earlier sign-off counts
        proposal 1, revision 2, 0 of 1 sign-offs: Move to roads
      """
    expect docket("rows items") == """
      items 1: committee 'parks', status 'closed'
      items 2: committee 'parks', status 'open'
      items 3: committee 'a--b\\u\{d}c', status 'open'
      """
  })
}

test "an approver is shown a character that can't be seen" with scenarios {
  with_council(() => {
    expect propose("Move", "update items set committee = 'roads\u{200b}' where id = 1")
      .ends_with(`update items 1: committee 'parks' -> 'roads\u{200b}'`)
    expect docket("show 1").contains(`| update items set committee = 'roads\u{200b}'`)
  })
}
