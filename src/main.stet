// tidy-names report CONTACTS [--exceptions FILE] [--titles FILE] [--decisions FILE]
// tidy-names duplicates CONTACTS [--exceptions FILE] [--titles FILE] [--decisions FILE]
// tidy-names possible CONTACTS [--exceptions FILE] [--titles FILE] [--decisions FILE]
// tidy-names tidy CONTACTS [--exceptions FILE] [--titles FILE]
//
// Reports what would change if the new cleaner replaced the old one, lists the duplicates or the
// pairs that may be, or prints the tidied list.
import cli
import io
import system
import ./bad_lines { BadLine }
import ./comparison
import ./contacts { ContactList }
import ./decisions { Decisions }
import ./exceptions { Exceptions }
import ./grouping { Grouping }
import ./house_style { HouseStyle }
import ./listings
import ./possible
import ./report
import ./tidied_list
import ./titles { Titles }

// Tidies the names in a contact list, a CSV file with the columns id, name and confirmed.
data Options {
  exceptions: cli.File?,  // spellings to use in place of the rules, one on each line
  titles: cli.File?,      // more titles, such as Cllr or Revd., one word on each line
  decisions: cli.File?,   // who is the same person, as CSV with decision, id_1 and id_2
  command: Command,
}

type Command =
  | report(contacts: cli.File)      // compare the new cleaner with the old one
  | duplicates(contacts: cli.File)  // print every contact in a group of two or more
  | possible(contacts: cli.File)    // print the alike pairs that are still to be decided
  | tidy(contacts: cli.File)        // print the list with its names tidied

Options is cli.Cli {
  exceptions as "--exceptions FILE",
  titles as "--titles FILE",
  decisions as "--decisions FILE",
  command as "COMMAND"
}

type BadInput { message: Text }

// **`tidy` prints the file that was named, and changes nothing in it but unconfirmed names.**
claim before io.write_stdout(output) {
  last cli.read<Options>(_, _, _, _, _) returned options
    and if options.command is :tidy(file) {
      any io.read_text(path, _) returned input {
        path == file.path() and tidied_list.only_changes_unconfirmed_names(input, output)
      }
    }
}

// Those names get the new cleaner's spellings, so none of them skips its checks.
claim before io.write_stdout(output) {
  last cli.read<Options>(_, _, _, _, _) returned options
    and if options.command is :tidy(file) {
      any io.read_text(path, _) returned input {
        path == file.path() and any tidied_list.write(list, _) returned written {
          list.source == input and output == written
        }
      }
    }
}

// `report` prints the comparison of that file's contacts.
claim before io.write_stdout(output) {
  last cli.read<Options>(_, _, _, _, _) returned options
    and if options.command is :report(file) {
      any io.read_text(path, _) returned input {
        path == file.path() and any grouping.of(members, _, _) returned grouped {
          contacts.are_listed_in(members, contacts.cells(input))
            and any comparison.compare(compared) returned found {
              identical(compared, grouped) and output == report.write(members, found)
            }
        }
      }
    }
}

// Nothing else is printed but the help, and no file is changed.
claim before io.write_stdout(_) { not io.write_stdout called }
claim never uses Stdout except [io.write_stdout, cli.read, cli.report]
claim never uses files except [io.read_text]

fn read<T: Owned>(file: cli.File, parse: fn(Str) -> T fails BadLine) -> T {
  text = io.read_text(file.path()) catch e { fail BadInput { message: "{e.unquoted()}" } }
  parse(text) catch e { fail BadInput { message: "{file}:{e.line}: {e.problem}" } }
}

fn read_style(options: Options) -> HouseStyle {
  var style = HouseStyle.built_in()
  if options.titles is some(file) { style.titles = read(file, Titles.parse) }
  if options.exceptions is some(file) {
    style.exceptions = read(file, text => Exceptions.parse(text, style.titles))
  }

  style
}

fn group(list: ContactList, style: HouseStyle, decisions_file: cli.File?) -> Grouping {
  decided = match decisions_file {
    some(file) => read(file, text => Decisions.parse(text, list.contacts))
    none => Decisions {}
  }

  grouping.of(list.contacts, style, decided) catch clash {
    ids = "{list.contacts[clash.pair.0].id} and {list.contacts[clash.pair.1].id}"
    fail BadInput { message: "the decisions make {ids} the same, but {clash.reason.message}" }
  }
}

fn run(options: Options) -> Text {
  style = read_style(options)
  match options.command {
    :report(file) => {
      list = read(file, ContactList.parse)
      report.write(list.contacts, comparison.compare(group(list, style, options.decisions)))
    }
    :duplicates(file) => {
      list = read(file, ContactList.parse)
      listings.write_duplicates(list, group(list, style, options.decisions))
    }
    :possible(file) => {
      list = read(file, ContactList.parse)
      grouped = group(list, style, options.decisions)
      listings.write_pairs(list, grouped, possible.pairs(grouped))
    }
    :tidy(file) => tidied_list.write(read(file, ContactList.parse), style)
  }
}

fn main() -> u8 {
  options = cli.read<Options>("tidy-names", reject_repeats: true) catch e { return cli.report(e) }
  output = run(options) catch e {
    return io.report(2, "tidy-names: {system.unquoted_line(e.message)}")
  }

  io.write_stdout(output) catch e {
    return io.report(3, "tidy-names: the output is incomplete: {e}")
  }

  0
}
