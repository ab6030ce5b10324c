// These tests run the real main on a simulated machine.
import server/scenarios { CommandResult, run_command, start_command, write_file }

const contact_file = """
  id,name,confirmed,town
  1,"MACLEOD, IAN",,Ayr
  2,bell hooks,yes,Rye
  3,mr and mrs lee,no,Ely

  """

fn with_tool(scene: fn()) {
  files: List<(Str, [u8])> = [("contacts.csv", contact_file), ("exceptions.txt", "MacLeod\n")]
  scenarios.run(main, autostart: false, files: files, scene)
}

test "tidy prints the list with new spellings, and changes nothing the second time" with scenarios {
  with_tool(() => {
    expect run_command("tidy contacts.csv")
      == CommandResult { stdout: contact_file.replace("MACLEOD, IAN", "Ian Macleod") }

    tidied = contact_file.replace("MACLEOD, IAN", "Ian MacLeod")
    expect run_command("tidy contacts.csv --exceptions exceptions.txt")
      == CommandResult { stdout: tidied }
    write_file("tidied.csv", tidied)
    expect run_command("tidy tidied.csv") == CommandResult { stdout: tidied }
  })
}

test "report compares the two cleaners" with scenarios {
  with_tool(() => {
    write_file("contacts.csv", contact_file + "4,ian mac leod,,Ayr\n")
    expected = """
      Contacts: 4

      Changed spellings: 3
        id  typed           old cleaner     new cleaner
        1   MACLEOD, IAN    Ian Macleod     Ian MacLeod
        2   bell hooks      Bell Hooks      bell hooks      (confirmed)
        3   mr and mrs lee  Mr And Mrs Lee  mr and mrs lee  (unclear)

      Groups that would merge: 1
        1.    1  Ian MacLeod
        with  4  Ian Mac Leod

      Groups that would split: 0

      Unclear names, left as typed: 1
        3  mr and mrs lee

      """

    expect run_command("report contacts.csv --exceptions exceptions.txt")
      == CommandResult { stdout: expected }
  })
}

fn refusal(message: Str) -> CommandResult {
  CommandResult { exit_code: 2, stderr: "tidy-names: {message}\n" }
}

test "bad input is refused with its file and line, and nothing is printed" with scenarios {
  with_tool(() => {
    expect run_command("tidy x") == refusal("x: no such file or folder")
    expect run_command("tidy exceptions.txt")
      == refusal("exceptions.txt:1: there's no column named id")
    write_file("twice.txt", "DeVito\nDevito")
    expect run_command("tidy contacts.csv --exceptions twice.txt")
      == refusal("twice.txt:2: Devito is already listed as DeVito")
    write_file("latin1.csv", concat(["id,name,confirmed\n1,Jos", [0xe9], ","]))
    expect run_command("tidy latin1.csv") == refusal("latin1.csv: it isn't UTF-8 text")
  })
}

test "output that's lost ends the tool with 3" with scenarios {
  with_tool(() => {
    process = start_command("tidy contacts.csv")
    process.close_output()
    expect process.wait_for_exit(1m) == 3
  })
}
