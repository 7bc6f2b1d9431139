// Which files are pages, and when a wiki is refused.
import server/scenarios { CommandResult, main_host, run_command, write_file }
import /src/main { refusal, with_wiki }
import ./samples { File, campus, runs_on_one }

test "pages are read at any depth, but not from a hidden folder" with scenarios {
  with_wiki([("A/B/C/D.wiki", ""), ("A/.old/E.wiki", ""), ("A/.#F.wiki", "")], () => {
    expect run_command("boxes w") == CommandResult { stdout: "== A/B/C/D ==\n  (no facts)\n" }
  })
}

test "a page's subpages are read even if its name starts with a dot, and so is .WIKI"
    with scenarios {
  expected = """
    Contradiction: .NET/Hosting has 2 values for Runs on
      Runs on::Hera
        .NET/Hosting.wiki:1: It runs on [[Runs on::Hera]].
      Runs on::Zeus
        .NET/Hosting.wiki:3: It runs on [[Runs on::Zeus]].
      Only one is allowed
        Property/Runs_on.wiki:1: Just [[Is single-valued::true|one]].

    4 facts (0 inferred), 1 contradiction, 0 warnings

    """
  files: List<File> = [
    runs_on_one,
    (".NET.wiki", "A platform.\n"),
    (".NET/Hosting.wiki", "It runs on [[Runs on::Hera]].\n\nIt runs on [[Runs on::Zeus]].\n"),
    ("Atlas.WIKI", "It runs on [[Runs on::Hera]].\n"),
    (".trash/Old.wiki", "[[Runs on::Hera]] [[Runs on::Zeus]]\n"),
  ]
  with_wiki(files, () => {
    expect run_command("check w") == CommandResult { exit_code: 1, stdout: expected }
  })
}

test "a hidden folder's page may be spelled another way, and two endings are one page"
    with scenarios {
  files: List<File> = [
    runs_on_one,
    (".NET Core.wiki", ""),
    (".NET_Core/A.wiki", ""),
    (".net Core/B.wiki", ""),
  ]
  with_wiki(files, () => {
    expect run_command("boxes w .NET_Core/A").exit_code == 0
    expect run_command("boxes w .net_Core/B") == refusal("the wiki has no page called .net_Core/B")
    write_file("w/.NET_Core/A.WIKI", "")
    expect run_command("check w")
      == refusal(".NET_Core/A.WIKI and .NET_Core/A.wiki are both the page .NET Core/A")
  })
}

table Stem | text: Str {
  plain    | "A"
  dotted   | ".NET"
  other    | ".old"
  litter   | "._A"
}

table Ending | text: Str {
  lower      | ".wiki"
  upper      | ".WIKI"
  mixed      | ".Wiki"
  backup     | ".wiki~"
}

// The way down to a file. Each folder has a file of its name beside it, with this ending.
type Branch = List<(Stem, Ending)> where it.size <= 4

type Branches = List<Branch> where it.size <= 6

test "a file is read just if it's a page, and so is the file beside each hidden folder above it" (
  branches: Branches,
) with scenarios {
  var files = Map<Text, Text>(), expected: List<Text> = ["Property/Runs_on.wiki:1"]
  for branch in branches {
    var folder = "", is_reached = true
    for (stem, ending) in branch {
      name = "{folder}{stem.text}"
      is_new = not files.has(name)
      file = files.get_or_insert(name, "{name}{ending.text}")
      is_page = stem is not :litter and not file.ends_with("~")
      if is_new and is_reached and is_page { expected.push("{file}:1") }
      is_reached = is_reached and (is_page or stem is :plain)
      folder = "{name}/"
    }
  }

  written: List<File> = files.map((_, file) => (copy file, "[[Runs on::Zeus]]"))
  with_wiki(written + [runs_on_one], () => {
    cited = run_command("boxes w").stdout.words().filter(word => word.ends_with(":1"))
    expect cited.map(place => "{place}").sorted() == expected.sorted()
  })
}

test "a wiki that can't be read in full is refused" with scenarios {
  with_wiki(campus, () => {
    write_file("empty/notes.txt", "")
    expect run_command("boxes empty") == refusal("the folder has no .wiki files")
    expect run_command("boxes x") == refusal("\"x\": no such file or folder")
    write_file("odd/a[1].wiki", "")
    expect run_command("boxes odd") == refusal("a[1].wiki can't be a page's name")
    write_file("latin/A.wiki", [0xe9])
    expect run_command("boxes latin") == refusal("\"latin/A.wiki\": it isn't UTF-8 text")
    write_file("w/room_1.wiki", "")
    expect run_command("boxes w") == refusal("Room 1.wiki and room_1.wiki are both the page Room 1")
  })
}

test "a page in UTF-16 with no byte-order mark stops the run" with scenarios {
  unit = each("?\u{0}", "\u{0}?")
  page = "[[Runs on::Hera]] [[Runs on::Zeus]]".char_list().map(char => unit.replace("?", "{char}"))
  with_wiki([runs_on_one, ("Moodle.wiki", page.join(""))], () => {
    expect run_command(each("check w", "boxes w Moodle", "why w Moodle"))
      == refusal("Moodle.wiki holds a NUL byte, so it may be UTF-16 and not UTF-8")
  })
}

test "a page or a folder that's denied stops the run" with scenarios {
  path = each("w/Moodle.wiki", "w/Property")
  with_wiki(campus, () => {
    main_host().edit_disk(disk => { disk.denied = [path] })
    expect run_command(each("check w", "boxes w Atlas", "why w Atlas"))
      == refusal("\"w\": access is denied")  // It's the listing that fails.
  })
}

test "whichever disk call fails, there's the whole verdict or none, and nothing changes"
    with scenarios {
  with_wiki(campus, () => {
    write_file("w/Zeus.wiki", "It has [[Hosts::Moodle]].")
    (files, changes) = main_host().edit_disk(disk => (copy disk.files, disk.changes_tried))
    verdict = run_command("check w")
    var refusals = 0
    for calls_before in 0..1000 {
      main_host().edit_disk(disk => { disk.failing_calls = [calls_before] })
      result = run_command("check w")
      expect result == verdict or (result.exit_code == 2 and result.stdout == "")
      if result != verdict { refusals += 1 }

      // It's past the last.
      if main_host().edit_disk(disk => not disk.failing_calls.is_empty()) { break }
    }

    expect verdict.exit_code == 1 and refusals >= 8  // There are 8 pages to read.
    expect main_host().edit_disk(disk => (copy disk.files, disk.changes_tried)) == (files, changes)
  })
}
