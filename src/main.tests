// These tests run the real main on a simulated machine. They cover what each command prints, and
// what it refuses. The rules for names are tried in subjects/.
import server/scenarios { CommandResult, run_command, start_command, write_file }

const contact_file = """
  id,name,confirmed,town
  1,"MACLEOD, IAN",,Ayr
  2,bell hooks,yes,Rye
  3,mr and mrs lee,no,Ely

  """

fn with_tool(scene: fn()) {
  files: List<(Str, [u8])> = [("contacts.csv", contact_file), ("exceptions.txt", "MacLeod\n")]
  scenarios.run(main, autostart: false, files: files, scene)
}

// Runs a command on these contacts, with each of the other files that isn't empty.
pub fn expect_output(
  command: Str,
  contact_list: Str,
  expected: Str,
  exceptions: Str = "",
  decided: Str = "",
  titles: Str = "",
) {
  files: List<(Str, [u8])> = [
    ("contacts.csv", contact_list),
    ("exceptions.txt", exceptions),
    ("decisions.csv", decided),
    ("titles.txt", titles),
  ]
  var options = ""
  if not exceptions.is_empty() { options.add(" --exceptions exceptions.txt") }
  if not decided.is_empty() { options.add(" --decisions decisions.csv") }
  if not titles.is_empty() { options.add(" --titles titles.txt") }
  scenarios.run(main, autostart: false, files: files, () => {
    expect run_command("{command} contacts.csv{options}") == CommandResult { stdout: expected }
  })
}

fn refusal(message: Str) -> CommandResult {
  CommandResult { exit_code: 2, stderr: "tidy-names: {message}\n" }
}

test "tidy prints the list with new spellings, and changes nothing the second time" with scenarios {
  with_tool(() => {
    expect run_command("tidy contacts.csv")
      == CommandResult { stdout: contact_file.replace("MACLEOD, IAN", "Ian Macleod") }

    tidied = contact_file.replace("MACLEOD, IAN", "Ian MacLeod")
    expect run_command("tidy contacts.csv --exceptions exceptions.txt")
      == CommandResult { stdout: tidied }
    write_file("tidied.csv", tidied)
    expect run_command("tidy tidied.csv") == CommandResult { stdout: tidied }
  })
}

test "tidy keeps a spreadsheet's mark, line endings and columns, and ignores the decisions"
    with scenarios {
  typed = "\u{feff}Town,Confirmed,Name,ID\r\n\"Ashby, Leics\",no,JOSÉ DE LA CRUZ,1\r\n"
    + "Corfe,YES,bell hooks,2\r\nEyam,,\"o'brien, mary\",3\r\n"
  expected = "\u{feff}Town,Confirmed,Name,ID\r\n\"Ashby, Leics\",no,José de la Cruz,1\r\n"
    + "Corfe,YES,bell hooks,2\r\nEyam,,\"Mary O'Brien\",3\r\n"
  expect_output("tidy", typed, expected, decided: "decision,id_1,id_2\nmaybe,1,9\n")
}

test "known degrees, honors and titles get their own capitals" with scenarios {
  typed = """
    id,name,confirmed
    1,Helen Price CBE,
    2,owen hart dds,
    3,JO LEE CPA,
    4,SGT ANN BELL MBE,
    5,rabbi david levy mba,

    """

  expected = """
    id,name,confirmed
    1,"Helen Price, CBE",
    2,"Owen Hart, DDS",
    3,"Jo Lee, CPA",
    4,"Sgt. Ann Bell, MBE",
    5,"Rabbi David Levy, MBA",

    """

  expect_output("tidy", typed, expected)
}

test "report compares the two cleaners" with scenarios {
  with_tool(() => {
    write_file("contacts.csv", contact_file + "4,ian mac leod,,Ayr\n")
    expected = """
      Contacts: 4

      Changed spellings: 3
        id  typed           old cleaner     new cleaner
        1   MACLEOD, IAN    Ian Macleod     Ian MacLeod
        2   bell hooks      Bell Hooks      bell hooks      (confirmed)
        3   mr and mrs lee  Mr And Mrs Lee  mr and mrs lee  (unclear)

      Groups that would merge: 1
        1.    1  Ian MacLeod
        with  4  Ian Mac Leod

      Groups that would split: 0

      Unclear names, left as typed: 1
        3  mr and mrs lee

      """

    expect run_command("report contacts.csv --exceptions exceptions.txt")
      == CommandResult { stdout: expected }
  })
}

test "duplicates lists each group in the order of its first contact" with scenarios {
  typed = """
    id,name,confirmed,town
    9,PIERS FFOLKES,,Marlow
    2,Priya Raman,,Ashby
    3,Walter Pruitt Jr.,,Corfe
    4,"RAMAN, PRIYA",no,"Ashby, Leics"
    5,Walter Pruitt Sr.,,Corfe
    6,piers ffolkes phd,,Marlow
    7,priya raman,yes,

    """

  expected = """
    group,id,name,confirmed,town
    1,9,Piers ffolkes,,Marlow
    1,6,"Piers ffolkes, PhD",,Marlow
    2,2,Priya Raman,,Ashby
    2,4,Priya Raman,no,"Ashby, Leics"
    2,7,priya raman,yes,

    """

  expect_output("duplicates", typed, expected, "ffolkes\n")
}

test "duplicates joins spellings of one generation or accent, but not Jr. and II, or blank names"
    with scenarios {
  typed = """
    id,name,confirmed
    1,Tom Lee Jr.,
    2,Tom Lee II,
    3,Tom Lee Junior,
    4,Tom Lee III,
    5,Tom Lee 3rd,
    6,José Ruiz,
    7,Jose Ruiz,
    8,,
    9,,

    """

  expected = """
    group,id,name,confirmed
    1,1,Tom Lee Jr.,
    1,3,Tom Lee Junior,
    2,4,Tom Lee III,
    2,5,Tom Lee 3rd,
    3,6,José Ruiz,
    3,7,Jose Ruiz,

    """

  expect_output("duplicates", typed, expected)
}

test "confirming a name doesn't part it from the very same name" with scenarios {
  typed = """
    id,name,confirmed
    1,"Smith V, John",
    2,"Smith V, John",yes
    3,John Smith V,
    4,"Senior, Mary Ann",
    5,"Senior, Mary Ann",yes
    6,John Smith,

    """

  expected = """
    group,id,name,confirmed
    1,1,John Smith V,
    1,2,"Smith V, John",yes
    1,3,John Smith V,
    2,4,"Senior, Mary Ann",
    2,5,"Senior, Mary Ann",yes

    """

  expect_output("duplicates", typed, expected)
}

test "possible lists one pair for each two groups with alike names" with scenarios {
  typed = """
    id,name,confirmed,town
    1,John Smith,,Ashby
    2,"SMITH, JOHN",,Ashby
    3,JA Smith,,Ashby
    4,Jane Smith,,Corfe
    5,John B. Smith,,Eyam
    6,Mr Smith,,Ashby
    7,Mary-Jane van der Berg,,Frome
    8,Mary Vanderberg,,Frome
    9,Owen Hart Jr.,,Goole
    10,Owen Hart Sr.,,Goole
    11,Owen Hart,,Goole
    12,John Smith KC,,Leek
    13,John Brown-Smith,,Leek

    """

  expected = """
    decision,id_1,id_2,name_1,name_2,confirmed_1,confirmed_2,town_1,town_2
    ,1,3,John Smith,JA Smith,,,Ashby,Ashby
    ,1,5,John Smith,John B. Smith,,,Ashby,Eyam
    ,3,4,JA Smith,Jane Smith,,,Ashby,Corfe
    ,3,5,JA Smith,John B. Smith,,,Ashby,Eyam
    ,7,8,Mary-Jane van der Berg,Mary Vanderberg,,,Frome,Frome
    ,9,11,Owen Hart Jr.,Owen Hart,,,Goole,Goole
    ,10,11,Owen Hart Sr.,Owen Hart,,,Goole,Goole

    """

  expect_output("possible", typed, expected)
}

test "bad input is refused with its file and line, and nothing is printed" with scenarios {
  with_tool(() => {
    expect run_command("tidy x") == refusal("x: no such file or folder")
    expect run_command("tidy exceptions.txt")
      == refusal("exceptions.txt:1: there's no column named id")
    write_file("twice.txt", "DeVito\nDevito")
    expect run_command("tidy contacts.csv --exceptions twice.txt")
      == refusal("twice.txt:2: Devito is already listed as DeVito")
    write_file("latin1.csv", concat(["id,name,confirmed\n1,Jos", [0xe9], ","]))
    expect run_command("tidy latin1.csv") == refusal("latin1.csv: it isn't UTF-8 text")
  })
}

test "a bad contact is refused with its file and line, and nothing is printed" with scenarios {
  with_tool(() => {
    write_file("contacts.csv", "id,name,confirmed\n1,Jo Lee,\n2,Ann Bell,\n1,Owen Hart,\n")
    expect run_command("report contacts.csv")
      == refusal("contacts.csv:4: the id 1 is also on line 2")

    write_file("contacts.csv", "id,name,confirmed\n1,Jo Lee,\n2,ann bell,maybe\n")
    expect run_command("tidy contacts.csv")
      == refusal("contacts.csv:3: confirmed has to be yes, no or blank")
  })
}

test "the line of a bad exception counts the comments above it" with scenarios {
  with_tool(() => {
    write_file("contacts.csv", "id,name,confirmed\n1,Euan Macleod,\n")
    write_file("exceptions.txt", "# Spellings\nMacLeod\nMacleod\n")
    expect run_command("tidy contacts.csv --exceptions exceptions.txt")
      == refusal("exceptions.txt:3: Macleod is already listed as MacLeod")
  })
}

test "bad titles are refused with their file and line, and nothing is printed" with scenarios {
  with_tool(() => {
    command = each("tidy", "report", "duplicates", "possible") + " contacts.csv --titles titles.txt"
    expect run_command(command) == refusal("titles.txt: no such file or folder")

    write_file("titles.txt", concat(["P", [0xe8], "re"]))
    expect run_command(command) == refusal("titles.txt: it isn't UTF-8 text")

    write_file("titles.txt", "Cllr\nRt Hon\n")
    expect run_command(command)
      == refusal("titles.txt:2: expected one word of letters, with or without a final period")

    write_file("titles.txt", "Revd\nCllr\nRevd.\n")
    expect run_command(command) == refusal("titles.txt:3: Revd. is already listed as Revd")
  })
}

const pruitts = """
  id,name,confirmed
  M101,Walter Pruitt Jr.,
  M102,Walter Pruitt,
  M103,Walter Pruitt Sr.,

  """

test "bad decisions are refused with their line or their ids, and nothing is printed"
    with scenarios {
  with_tool(() => {
    command = each("report", "duplicates", "possible") + " contacts.csv --decisions decisions.csv"
    write_file("contacts.csv", pruitts)
    expect run_command(command) == refusal("decisions.csv: no such file or folder")

    write_file("decisions.csv", "decision,id_1,id_2\ndifferent,M101,M120\n")
    expect run_command(command) == refusal("decisions.csv:2: no contact has the id M120")

    write_file("decisions.csv", "decision,id_1,id_2\nsame,M101,M102\nsame,M102,M103\n")
    expect run_command(command) == refusal(
      "the decisions make M101 and M103 the same, but they have different generational suffixes"
    )

    write_file("decisions.csv", "decision,id_1,id_2\nsame,M101,M102\ndifferent,M102,M101\n")
    expect run_command(command)
      == refusal("the decisions make M102 and M101 the same, but they're marked different")
  })
}

test "decisions are refused if a chain of same links a pair that's marked different"
    with scenarios {
  with_tool(() => {
    write_file("contacts.csv", "id,name,confirmed\nM1,Jo Lee,\nM2,J. Lee,\nM3,Joanna Lee,\n")
    write_file("decisions.csv", "decision,id_1,id_2\nsame,M1,M2\nsame,M2,M3\ndifferent,M1,M3\n")
    expect run_command("duplicates contacts.csv --decisions decisions.csv")
      == refusal("the decisions make M1 and M3 the same, but they're marked different")
  })
}

test "tidy ignores the decisions, even bad ones" with scenarios {
  expect_output("tidy", pruitts, pruitts, decided: "decision\nmaybe\n")
}

test "a bad command line is refused, and nothing is printed" with scenarios {
  with_tool(() => {
    result = run_command(each("tidy", "mend contacts.csv", "tidy contacts.csv --exception x"))
    expect result.exit_code == 2 and result.stdout == "" and result.stderr != ""
  })
}

test "every command refuses an option that's given twice, wherever it stands" with scenarios {
  with_tool(() => {
    write_file("old", "")
    write_file("new", "")
    for command in ["tidy", "report", "duplicates", "possible"] {
      for option in ["--decisions", "--titles", "--exceptions"] {
        other = if option == "--titles" { "--exceptions" } else { "--titles" }
        for line in [
          "{command} contacts.csv {option} old {option} new",
          "{command} contacts.csv {option} old {other} old {option} new",
          "{option} old {command} {option}=new contacts.csv",
          "{option}=old {option}=old {command} contacts.csv",
        ] {
          result = run_command(line)
          expect result.exit_code == 2 and result.stdout == ""
          expect result.stderr.contains("{option} was given twice")
        }
      }
    }
  })
}

test "the help describes the titles" with scenarios {
  with_tool(() => {
    help = run_command("--help").stdout
    expect help.contains("--titles FILE") and help.contains("more titles, such as Cllr")
  })
}

test "output that's lost ends the tool with 3" with scenarios {
  with_tool(() => {
    process = start_command("tidy contacts.csv")
    process.close_output()
    expect process.wait_for_exit(1m) == 3
  })
}
