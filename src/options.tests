// Tests the command line, by running the whole program.
import server/scenarios { CommandResult, Peers, read_file, run_command, write_file }
import ./fake_registries { Registries, calls, listed, names, set_usual, silence }
import ./reports { entry_for, refused, unreachable }
import ./scenes {
  all_files, list_of, number, ranking_file, refuse_connections, search_taking, top_two,
  with_chip_listed_at, with_list,
}

with scenarios
with Peers = Registries.new()

test "the help describes --skip" {
  with_chip_listed_at([], () => { expect run_command("--help").stdout.contains("--skip NAME") })
}

test "nobody is asked unless there's just one chip or one list that can be read" {
  arguments = each(
    "",
    "--list hold.txt 985112345678901",
    "--list absent.txt",
    "--list .",
    "--again hold.txt",
    "--again hold.txt 985112345678901",
  )
  with_list(top_two, list_of(1), () => {
    ended = run_command(arguments)
    expect ended.exit_code == 2 and ended.stdout == "" and calls().is_empty()
  })
}

test "a command line is refused for its first mistake, and nothing is saved" {
  (arguments, message) = each(
    ("-d soon --again hold.txt", "give either CHIP or --list (see --help)"),
    ("--again hold.txt {number}", "--again needs --list (see --help)"),
    ("--again hold.txt -d soon {number}", "--again needs --list (see --help)"),
    (
      "-d soon 12",
      "--deadline has to be a length of time, such as 250ms, 30s or 1h30m (see --help)",
    ),
    ("--deadline 45ms -d 0s {number}", "--deadline: has to be more than zero (see --help)"),
    ("-r absent.json 12", "a chip number has 15 digits, 9 digits or 10 hexadecimal characters"),
    ("-r absent.json --list absent.txt", `"absent.json" can't be read: no such file or folder`),
    ("--list absent.txt", `the list couldn't be read: "absent.txt": no such file or folder`),
  )
  with_list(["first"], "{number},K1\n", () => {
    expect run_command(arguments) == refused(message)
    expect read_file("hold.txt") == "{number},K1\n" and calls().is_empty()
  })
}

// ## Repeated options

test "a second list, --again file or file of registries is refused" {
  (arguments, option) = each(
    ("--deadline 45ms --list hold.txt --list new.txt --again hold.txt", "--list"),
    ("--deadline 45ms -r registries.json --registries=local.json 985112345678901", "--registries"),
    ("--list - --again hold.txt --again hold.txt", "--again"),
  )
  with_list(["first"], "985112345678901,Kennel 4\n", () => {
    write_file("new.txt", "985112345678902,Kennel 5\n")
    write_file("local.json", ranking_file(["second"]))
    ended = run_command(arguments)
    expect ended.exit_code == 2 and ended.stdout == "" and ended.stderr.contains(option)
    expect read_file("hold.txt") == "985112345678901,Kennel 4\n" and calls().is_empty()
  })
}

table Option | letter: Str? | values: List<Text> {
  list       | none         | ["hold.txt", "-"]
  again      | none         | ["hold.txt", "new.txt"]
  registries | "r"          | ["registries.json", "./registries.json"]
  skip       | none         | ["second", "third"]
  deadline   | "d"          | ["1s", "2s"]
}

data Given { option: Option, is_short: Bool, is_joined: Bool, has_other_value: Bool }

fn Given.argument(self) -> Text {
  value = @option.values[if @has_other_value { 1 } else { 0 }]
  if @is_short and @option.letter is some(letter) {
    if @is_joined { "-{letter}{value}" } else { "-{letter} {value}" }
  } else {
    if @is_joined { "--{@option.name}={value}" } else { "--{@option.name} {value}" }
  }
}

test "however two more options are spelled, no file that's named is ignored" (extras: [Given; 2]) {
  options = [Option.list] + extras.map(given => given.option)
  repeated = options.first_where(option => options.count(other => other == option) > 1)
  set_usual("first", listed)
  with_list(names, list_of(1), () => {
    before = all_files()
    ended = run_command("{extras[0].argument()} --list hold.txt {extras[1].argument()}")
    if repeated is some(option) and option is not :skip | :deadline {
      expect ended.exit_code == 2 and ended.stdout == ""
      expect ended.stderr.lines()[0].contains("--{option.name} ")
      expect calls().is_empty() and all_files() == before
    } else {
      expect ended.exit_code == 0 and ended.stdout.starts_with(entry_for(1, :confirmed("first")))
    }
  })
}

test "the last of several deadlines counts" {
  set_usual("first", silence)
  with_list(top_two, list_of(1), () => {
    expect search_taking(
      2s,
      "--list hold.txt --deadline 1s -d {each("3s", "0s", "soon")} --deadline=2s",
    ).exit_code == 6
    expect search_taking(0s, "--list hold.txt --deadline 1s -d {each("0s", "soon")}").exit_code == 2
  })
}

test "deadlines before the last aren't checked" {
  with_chip_listed_at([], () => {
    refuse_connections(["National"])
    expect run_command("-d soon --deadline 0s --deadline=45ms {number}")
      == CommandResult { exit_code: 5, stdout: unreachable(number, ["National"]) }
  })
}
