// These tests run the real main on a simulated machine.
import server/scenarios { CommandResult, main_host, run_command, start_command, write_file }

// A file's name in the wiki, and its text.
type File = (Text, Text)

// Runs a scene in which the folder w holds just these files.
fn with_wiki(files: [File], scene: fn()) {
  scenarios.run(main, autostart: false, () => {
    for (file, text) in files { write_file("w/{file}", text) }
    scene()
  })
}

// A small wiki with no contradiction, among some files that are no pages.
const campus: List<File> = [
  ("Property/Runs_on.wiki", "One host each [[Is single-valued::true]]. See [[Inverse of::Hosts]]."),
  ("Property:In.wiki", "It nests [[Is transitive::true]]."),
  ("Moodle.wiki", "Our VLE. It runs on [[Runs on::web01]].\n<!-- [[Runs on::Zeus]] -->"),
  ("Web01.wiki", "#REDIRECT [[Atlas]]"),
  ("Atlas.wiki", "It's in [[In::Room 1]].\n\nIt has [[Hosts::Moodle]]."),
  ("Room 1.wiki", "Part of [[In::Hall]]."),
  (".NET.wiki", "Nothing yet."),
  ("._Atlas.wiki", "[[In::Litter]]"),
  (".git/Old.wiki", "[[In::History]]"),
  ("notes.txt", "[[In::Notes]]"),
]

// The property pages that several tests share.
const runs_on_one: File = ("Property/Runs_on.wiki", "Just [[Is single-valued::true|one]].\n")

const runs_on_with_inverse: File =
  ("Property/Runs_on.wiki", "A server [[Inverse of::Hosts|hosts]] it.\n")

const runs_on_one_with_inverse: File = (
  "Property/Runs_on.wiki",
  "A server [[Inverse of::Hosts|hosts]] it.\n\nThere's just [[Is single-valued::true|one]].\n",
)

const located_in_one_with_inverse: File =
  ("Property/Located_in.wiki", "Just [[Is single-valued::true|one]]. See [[Inverse of::Holds]].\n")

const located_in_nested: File = (
  "Property/Located_in.wiki",
  "It [[Is transitive::true|chains]].\n\nPlaces are [[Is nested::true|nested]].\n",
)

const located_in_nested_with_chain: File = (
  "Property/Located_in.wiki",
  "It [[Is transitive::true|chains]].\n\nPlaces are [[Is nested::true|nested]].\n\n"
    + "A service is [[Follows from::Runs on > Located in|where its server is]].\n",
)

fn refusal(message: Str) -> CommandResult {
  CommandResult { exit_code: 2, stderr: "wikifacts: {message}\n" }
}

test "each page gets a fact box" with scenarios {
  expected = """
    == .NET ==
      (no facts)

    == Atlas ==
      (also called Web01)
      Hosts  Moodle  Atlas.wiki:3
      In     Hall    through Room 1
      In     Room 1  Atlas.wiki:1

    == Moodle ==
      Runs on  Atlas  Moodle.wiki:1

    == Property:In ==
      Is transitive  true  Property:In.wiki:1

    == Property:Runs on ==
      Inverse of        Hosts  Property/Runs_on.wiki:1
      Is single-valued  true   Property/Runs_on.wiki:1

    == Room 1 ==
      In  Hall  Room 1.wiki:1

    """
  with_wiki(campus, () => {
    expect run_command("boxes w") == CommandResult { stdout: expected }
  })
}

test "a box flags each side of a contradiction" with scenarios {
  expected = """
    == Moodle ==
    ! Runs on  Atlas  Moodle.wiki:1
    ! Runs on  Zeus   inverse of Hosts

    == Mail ==
      (no page yet)
      Runs on  Zeus  inverse of Hosts

    """
  with_wiki(campus, () => {
    write_file("w/Zeus.wiki", "It has [[Hosts::Moodle]] and [[Hosts::Mail]].")
    expect run_command("boxes w moodle Mail") == CommandResult { stdout: expected }
    expect run_command("boxes w web01") == run_command("boxes w Atlas")
    expect run_command("boxes w Atlas Hera") == refusal("the wiki has no page called Hera")
  })
}

test "two names for one page, and a value in a comment, contradict nothing" with scenarios {
  with_wiki(campus, () => {
    expect run_command("check w --strict")
      == CommandResult { stdout: "8 facts (1 inferred), 0 contradictions, 0 warnings\n" }
  })
}

test "a contradiction comes with the sentences behind both sides" with scenarios {
  expected = """
    Contradiction: Moodle has 2 values for Runs on
      Runs on::Atlas
        Moodle.wiki:1: It runs on [[Runs on::web01]].
        Web01.wiki:1: (Web01 redirects to Atlas)
      Runs on::Zeus (inferred)
        Zeus.wiki:1: It has [[Hosts::Moodle]].
        Property/Runs_on.wiki:1: See [[Inverse of::Hosts]].
      Only one is allowed
        Property/Runs_on.wiki:1: One host each [[Is single-valued::true]].

    10 facts (2 inferred), 1 contradiction, 0 warnings

    """
  with_wiki(campus, () => {
    write_file("w/Zeus.wiki", "Old. It has [[Hosts::Moodle]].")
    expect run_command("check w") == CommandResult { exit_code: 1, stdout: expected }
  })
}

test "a contradiction shows how its rule came to apply" with scenarios {
  expected = """
    Contradiction: A has 2 values for Cores
      Cores::1000
        A.wiki:1: [[Cores::1,000]]
        Property/Cores.wiki:1: [[Has type::Number]]
      Cores::8
        A.wiki:3: [[Cores::8]]
        Property/Cores.wiki:1: [[Has type::Number]]
      Only one is allowed
        Property/CPUs.wiki:2: [[Is single-valued::true]]
        Property/CPUs.wiki:1: (Property:CPUs redirects to Property:Cores)

    4 facts (0 inferred), 1 contradiction, 0 warnings

    """
  files: List<File> = [
    ("Property/Cores.wiki", "[[Has type::Number]]"),
    ("Property/CPUs.wiki", "#REDIRECT [[Property:Cores]]\n[[Is single-valued::true]]"),
    ("A.wiki", "[[Cores::1,000]]\n\n[[Cores::8]]"),
  ]
  with_wiki(files, () => {
    expect run_command("check w") == CommandResult { exit_code: 1, stdout: expected }
  })
}

test "every contradiction, side, sentence and warning is printed" with scenarios {
  report = """
    Contradiction: A has 3 values for On
      On::X
        A.wiki:1: * [[On::X]]
        A.wiki:2: * [[On::x]]
        A.wiki:3: * [[On::X|it]]
        A.wiki:4: * [[on::X]]
      On::Y
        A.wiki:5: * [[On::Y]]
      On::Z
        A.wiki:6: * [[On::Z]]
      Only one is allowed
        Property/On.wiki:1: [[Is single-valued::true]]

    Contradiction: Property:Note has 2 values for Has type
      Has type::date
        Property/Note.wiki:2: * [[Has type::Date]]
      Has type::text
        Property/Note.wiki:1: * [[Has type::Text]]

    Warning: A.wiki:8: a mark is ignored, since it has no value
    Warning: A.wiki:9: the rest of the page is ignored, since <!-- is never closed
    7 facts (0 inferred), 2 contradictions, 2 warnings

    """
  box = """
    == A ==
      Note  a  A.wiki:7
    ! On    X  A.wiki:1, A.wiki:2, A.wiki:3, A.wiki:4
    ! On    Y  A.wiki:5
    ! On    Z  A.wiki:6

    """
  marks = ["On::X", "On::x", "On::X|it", "on::X", "On::Y", "On::Z", "Note::a", "On::"]
  files: List<File> = [
    ("Property/On.wiki", "[[Is single-valued::true]]"),
    ("Property/Note.wiki", "* [[Has type::Text]]\n* [[Has type::Date]]"),
    ("A.wiki", marks.map(mark => "* [[{mark}]]\n").join("") + "<!--"),
  ]
  with_wiki(files, () => {
    expect run_command("check w") == CommandResult { exit_code: 1, stdout: report }
    expect run_command("boxes w A") == CommandResult { stdout: box }
  })
}

test "no command prints a control character from a value or a sentence" with scenarios {
  files: List<File> = [
    ("Property/P.wiki", "[[Has type::Text]] \u{1b} [[Is single-valued::true]]"),
    ("A.wiki", "[[P::\u{1b}a]] [[P::\u{1b}b]]"),
  ]
  with_wiki(files, () => {
    printed = run_command(each("check w", "boxes w", "why w A")).stdout
    expect printed.contains("\u{fffd}a") and not printed.has('\u{1b}')
  })
}

test "pages are read at any depth, but not from a hidden folder" with scenarios {
  with_wiki([("A/B/C/D.wiki", ""), ("A/.old/E.wiki", ""), ("A/.#F.wiki", "")], () => {
    expect run_command("boxes w") == CommandResult { stdout: "== A/B/C/D ==\n  (no facts)\n" }
  })
}

test "a hidden folder's page may be spelled another way, and two endings are one page"
    with scenarios {
  files: List<File> = [
    runs_on_one,
    (".NET Core.wiki", ""),
    (".NET_Core/A.wiki", ""),
    (".net Core/B.wiki", ""),
  ]
  with_wiki(files, () => {
    expect run_command("boxes w .NET_Core/A").exit_code == 0
    expect run_command("boxes w .net_Core/B") == refusal("the wiki has no page called .net_Core/B")
    write_file("w/.NET_Core/A.WIKI", "")
    expect run_command("check w")
      == refusal(".NET_Core/A.WIKI and .NET_Core/A.wiki are both the page .NET Core/A")
  })
}

test "a warning only fails a strict check, and can't control the terminal" with scenarios {
  expected = """
    Warning: A.wiki:2: a mark is ignored, since "\u{fffd}[2J" can't be a page's name
    8 facts (1 inferred), 0 contradictions, 1 warning

    """
  with_wiki(campus, () => {
    write_file("w/A.wiki", "\n[[In::\u{1b}[2J]]")
    expect run_command("check w") == CommandResult { stdout: expected }
    expect run_command("check w --strict") == CommandResult { exit_code: 1, stdout: expected }
  })
}

test "why traces a fact to its sentences" with scenarios {
  expected = """
    == Atlas ==
      In::Hall (inferred)
        Atlas.wiki:1: It's in [[In::Room 1]].
        Room 1.wiki:1: Part of [[In::Hall]].
        Property:In.wiki:1: It nests [[Is transitive::true]].

    """
  with_wiki(campus, () => {
    expect run_command("why w web01 in hall") == CommandResult { stdout: expected }
    expect run_command("why w Atlas In").stdout
      == expected + "  In::Room 1\n    Atlas.wiki:1: It's in [[In::Room 1]].\n"
    expect run_command("why w Atlas").stdout.count("\n  Hosts::Moodle\n") == 1
    expect run_command("why w Moodle runs_on Web01") == run_command("why w Moodle")
    expect run_command("why w Property:In is_transitive Yes") == run_command("why w Property:In")
    expect run_command("why w Moodle runs_on Zeus")
      == CommandResult { exit_code: 1, stderr: "wikifacts: Moodle has no such fact\n" }
  })
}

test "a wiki that can't be read in full is refused" with scenarios {
  with_wiki(campus, () => {
    write_file("empty/notes.txt", "")
    expect run_command("boxes empty") == refusal("the folder has no .wiki files")
    expect run_command("boxes x") == refusal("\"x\": no such file or folder")
    write_file("odd/a[1].wiki", "")
    expect run_command("boxes odd") == refusal("a[1].wiki can't be a page's name")
    write_file("latin/A.wiki", [0xe9])
    expect run_command("boxes latin") == refusal("\"latin/A.wiki\": it isn't UTF-8 text")
    write_file("w/room_1.wiki", "")
    expect run_command("boxes w") == refusal("Room 1.wiki and room_1.wiki are both the page Room 1")
  })
}

test "a page in UTF-16 with no byte-order mark stops the run" with scenarios {
  unit = each("?\u{0}", "\u{0}?")
  page = "[[Runs on::Hera]] [[Runs on::Zeus]]".char_list().map(char => unit.replace("?", "{char}"))
  with_wiki([runs_on_one, ("Moodle.wiki", page.join(""))], () => {
    expect run_command(each("check w", "boxes w Moodle", "why w Moodle"))
      == refusal("Moodle.wiki holds a NUL byte, so it may be UTF-16 and not UTF-8")
  })
}

test "a page or a folder that's denied stops the run" with scenarios {
  path = each("w/Moodle.wiki", "w/Property")
  with_wiki(campus, () => {
    main_host().edit_disk(disk => { disk.denied = [path] })
    expect run_command(each("check w", "boxes w Atlas", "why w Atlas"))
      == refusal("\"w\": access is denied")  // It's the listing that fails.
  })
}

test "whichever disk call fails, there's the whole verdict or none, and nothing changes"
    with scenarios {
  with_wiki(campus, () => {
    write_file("w/Zeus.wiki", "It has [[Hosts::Moodle]].")
    (files, changes) = main_host().edit_disk(disk => (copy disk.files, disk.changes_tried))
    verdict = run_command("check w")
    var refusals = 0
    for calls_before in 0..1000 {
      main_host().edit_disk(disk => { disk.failing_calls = [calls_before] })
      result = run_command("check w")
      expect result == verdict or (result.exit_code == 2 and result.stdout == "")
      if result != verdict { refusals += 1 }

      // It's past the last.
      if main_host().edit_disk(disk => not disk.failing_calls.is_empty()) { break }
    }

    expect verdict.exit_code == 1 and refusals >= 8  // There are 8 pages to read.
    expect main_host().edit_disk(disk => (copy disk.files, disk.changes_tried)) == (files, changes)
  })
}

test "a reader that goes away ends the tool with 141" with scenarios {
  with_wiki(campus, () => {
    process = start_command("boxes w")
    process.close_output()
    expect process.wait_for_exit(1m) == 141
  })
}

test "a placeholder in a command hides no fact" with scenarios {
  expected = """
    == A ==
      Runs on  Zeus  A.wiki:3

    == B ==
      Runs on  Atlas  B.wiki:3

    == C ==
      Runs on  Hera  C.wiki:4

    == D ==
      (no facts)

    """
  files: List<File> = [
    runs_on_one,
    (
      "A.wiki",
      "Copy it with\n cp <source> <dest>\nIt runs on [[Runs on::Zeus]].\n\n"
        + "<source lang=\"sh\">ls [[Runs on::Hermes]]</source>\n",
    ),
    (
      "B.wiki",
      "Run <code>cp <source> <dest> [[Runs on::Hermes]]</code> first.\n\n"
        + "It runs on [[Runs on::Atlas]].\n",
    ),
    ("C.wiki", " <source>\n[[Runs on::Hermes]]\n</source>\nIt runs on [[Runs on::Hera]].\n"),
    (
      "D.wiki",
      "Type `echo $\{HOST} [[Runs on::Zeus]]` or `cat <file> [[Runs on::Atlas]]` to try.\n",
    ),
  ]
  with_wiki(files, () => {
    expect run_command("boxes w A B C D") == CommandResult { stdout: expected }
    expect run_command("check w --strict").exit_code == 0
  })
}

test "a page's subpages are read even if its name starts with a dot, and so is .WIKI"
    with scenarios {
  expected = """
    Contradiction: .NET/Hosting has 2 values for Runs on
      Runs on::Hera
        .NET/Hosting.wiki:1: It runs on [[Runs on::Hera]].
      Runs on::Zeus
        .NET/Hosting.wiki:3: It runs on [[Runs on::Zeus]].
      Only one is allowed
        Property/Runs_on.wiki:1: Just [[Is single-valued::true|one]].

    4 facts (0 inferred), 1 contradiction, 0 warnings

    """
  files: List<File> = [
    runs_on_one,
    (".NET.wiki", "A platform.\n"),
    (".NET/Hosting.wiki", "It runs on [[Runs on::Hera]].\n\nIt runs on [[Runs on::Zeus]].\n"),
    ("Atlas.WIKI", "It runs on [[Runs on::Hera]].\n"),
    (".trash/Old.wiki", "[[Runs on::Hera]] [[Runs on::Zeus]]\n"),
  ]
  with_wiki(files, () => {
    expect run_command("check w") == CommandResult { exit_code: 1, stdout: expected }
  })
}

table Stem | text: Str {
  plain    | "A"
  dotted   | ".NET"
  other    | ".old"
  litter   | "._A"
}

table Ending | text: Str {
  lower      | ".wiki"
  upper      | ".WIKI"
  mixed      | ".Wiki"
  backup     | ".wiki~"
}

// The way down to a file. Each folder has a file of its name beside it, with this ending.
type Branch = List<(Stem, Ending)> where it.size <= 4
type Branches = List<Branch> where it.size <= 6

test "a file is read just if it's a page, and so is the file beside each hidden folder above it" (
  branches: Branches,
) with scenarios {
  var files = Map<Text, Text>(), expected: List<Text> = ["Property/Runs_on.wiki:1"]
  for branch in branches {
    var folder = "", is_reached = true
    for (stem, ending) in branch {
      name = "{folder}{stem.text}"
      is_new = not files.has(name)
      file = files.get_or_insert(name, "{name}{ending.text}")
      is_page = stem is not :litter and not file.ends_with("~")
      if is_new and is_reached and is_page { expected.push("{file}:1") }
      is_reached = is_reached and (is_page or stem is :plain)
      folder = "{name}/"
    }
  }

  written: List<File> = files.map((_, file) => (copy file, "[[Runs on::Zeus]]"))
  with_wiki(written + [runs_on_one], () => {
    cited = run_command("boxes w").stdout.words().filter(word => word.ends_with(":1"))
    expect cited.map(place => "{place}").sorted() == expected.sorted()
  })
}

test "an indented line of HTML, #set and #subobject get warnings, and examples don't"
    with scenarios {
  page = """
    <table>
      <tr><td>[[Runs on::Zeus]]</td><td>[[Runs on::Hera]]</td></tr>
      <tr><td><nowiki>[[Runs on::Hermes]]</nowiki></td></tr>
    </table>

    Write it like this:
     It runs on [[Runs on::Hermes]].

    """
  calls = """
    \{\{#set: Runs on=Zeus}}

    \{\{#subobject: disk
    |Runs on=Hera}}

    <!-- \{\{#set: Runs on=Hermes}} -->
    Write <code>\{\{#set: Runs on=Hermes}}</code> there.
     \{\{#set: Runs on=Hermes}}

    """
  expected = """
    Warning: A.wiki:2: a mark is ignored, since its line is indented, which makes it code
    Warning: B.wiki:1: #set is ignored, since only marks in sentences are read
    Warning: B.wiki:3: #subobject is ignored, since only marks in sentences are read
    1 fact (0 inferred), 0 contradictions, 3 warnings

    """
  with_wiki([runs_on_one, ("A.wiki", page), ("B.wiki", calls)], () => {
    expect run_command("check w --strict") == CommandResult { exit_code: 1, stdout: expected }
  })
}

test "nothing is asserted while the wiki's marks are switched off" with scenarios {
  boxes = """
    == A ==
      Runs on  Zeus  A.wiki:3

    == B ==
      Runs on  Hera  B.wiki:3

    == C ==
      Runs on  Atlas  C.wiki:1

    """
  report = """
    Warning: C.wiki:3: the rest of the page is ignored, since [[SMW::off]] is never closed
    4 facts (0 inferred), 0 contradictions, 1 warning

    """
  files: List<File> = [
    runs_on_one,
    ("A.wiki", "[[SMW::off]] [[Runs on::Hermes]] [[SMW::on]]\n\nIt runs on [[Runs on::Zeus]].\n"),
    (
      "B.wiki",
      "Write <nowiki>[[SMW::off]]</nowiki> to stop.\n\nIt runs on [[Runs on::Hera]].\n\n"
        + "\{\{#compound_query: [[Runs on::Zeus]];?Cores | [[Runs on::Atlas]] }}\n",
    ),
    (
      "C.wiki",
      "It runs on [[Runs on::Atlas]].\n\n[[SMW::off]]\n<!-- [[SMW::on]] -->\n"
        + "It ran on [[Runs on::Hermes]].\n",
    ),
  ]
  with_wiki(files, () => {
    expect run_command("boxes w A B C") == CommandResult { stdout: boxes }
    expect run_command("check w") == CommandResult { stdout: report }
  })
}

test "a user's page is one value however it's spelled, but not every colon ends a prefix"
    with scenarios {
  expected = """
    == A ==
      Runs on  User:Jsmith  A.wiki:1, A.wiki:2

    == B ==
    ! Runs on  Lab:North  B.wiki:2
    ! Runs on  Lab:north  B.wiki:1

    """
  files: List<File> = [
    runs_on_one,
    ("A.wiki", "It runs on [[Runs on::User:jsmith]].\nIt runs on [[Runs on::USER : Jsmith]].\n"),
    ("B.wiki", "It runs on [[Runs on::Lab:north]].\nIt runs on [[Runs on::Lab:North]].\n"),
  ]
  with_wiki(files, () => {
    expect run_command("boxes w A B") == CommandResult { stdout: expected }
  })
}

test "C# 10 and C# 11 are two values, even if there's a page C" with scenarios {
  expected = """
    == A ==
    ! Runs on  C# 10  A.wiki:1
    ! Runs on  C# 11  A.wiki:2

    == B ==
      Runs on  C  B.wiki:1, B.wiki:2

    """
  files: List<File> = [
    runs_on_one,
    ("C.wiki", "A language.\n"),
    ("A.wiki", "It runs on [[Runs on::C# 10]].\nIt runs on [[Runs on::C#_11]].\n"),
    ("B.wiki", "It runs on [[Runs on::C#Early history]].\nIt runs on [[Runs on::C]].\n"),
  ]
  with_wiki(files, () => {
    expect run_command("boxes w A B") == CommandResult { stdout: expected }
  })
}

test "a chain uses inferred facts and redirects, and feeds an inverse" with scenarios {
  expected = """
    == Moodle ==
      Housed in  Room 101  from Runs on > Located in
      Housed in  Turing    from Runs on > Located in
      Runs on    Atlas     inverse of Hosts

    == Mail ==
      Housed in  Room 101  from Runs on > Located in
      Housed in  Turing    from Runs on > Located in
      Runs on    Atlas     Mail.wiki:1

    == Room 101 ==
      Houses      Mail    inverse of Housed in
      Houses      Moodle  inverse of Housed in
      Located in  Turing  Room_101.wiki:1

    == Property:Housed in ==
      Follows from  Runs on > Located in  Property/Housed_in.wiki:1
      Inverse of    Houses                Property/Housed_in.wiki:1

    """
  files: List<File> = [
    runs_on_with_inverse,
    ("Property/Located_in.wiki", "It [[Is transitive::true|chains]].\n"),
    ("Property/In.wiki", "#REDIRECT [[Property:Located in]]\n"),
    (
      "Property/Housed_in.wiki",
      "See [[Follows from::runs_on>Property:In]] and [[Inverse of::Houses]].\n",
    ),
    ("Atlas.wiki", "It hosts [[Hosts::Moodle]] in [[Located in::Room 101]].\n"),
    ("Web01.wiki", "#REDIRECT [[Atlas]]\n"),
    ("Moodle.wiki", "A service.\n"),
    ("Mail.wiki", "It runs on [[Runs on::web01]].\n"),
    ("Room_101.wiki", "It is in [[Located in::Turing]].\n"),
  ]
  with_wiki(files, () => {
    expect run_command("boxes w Moodle Mail Room_101 Property:Housed_in")
      == CommandResult { stdout: expected }
  })
}

test "a chain may end in a value that isn't a page, and contradict a stated one" with scenarios {
  expected = """
    == Moodle ==
      Call        ext 42      from Runs on > Owned by > Phone
    ! Cover ends  2027-01-09  from Runs on > Warranty ends
    ! Cover ends  2028-01-09  Moodle.wiki:1
      Runs on     Atlas       Moodle.wiki:1

    == Mail ==
      Call        ext 42      from Runs on > Owned by > Phone
      Cover ends  2027-01-09  Mail.wiki:1
      Runs on     Atlas       Mail.wiki:1

    """
  files: List<File> = [
    runs_on_with_inverse,
    ("Property/Owned_by.wiki", "A team.\n"),
    ("Property/Phone.wiki", "Some [[Has type::Text]].\n"),
    ("Property/Warranty_ends.wiki", "A [[Has type::Date]].\n"),
    (
      "Property/Call.wiki",
      "Some [[Has type::Text]], from [[Follows from::Runs on > Owned by > Phone]].\n",
    ),
    (
      "Property/Cover_ends.wiki",
      "[[Is single-valued::true|One]] [[Has type::Date]], from [[follows-from::Runs on > Warranty ends]].\n",
    ),
    (
      "Atlas.wiki",
      "It belongs to [[Owned by::Ops]], and is covered until [[Warranty ends::9 Jan 2027]].\n",
    ),
    ("Ops.wiki", "Ring [[Phone::ext 42]].\n"),
    ("Moodle.wiki", "It runs on [[Runs on::Atlas]] until [[Cover ends::2028-01-09]].\n"),
    ("Mail.wiki", "It runs on [[Runs on::Atlas]] until [[Cover ends::January 9, 2027]].\n"),
  ]
  with_wiki(files, () => {
    expect run_command("boxes w Moodle Mail") == CommandResult { stdout: expected }
  })
}

test "why follows the derivation with the fewest stated facts" with scenarios {
  expected = """
    == Moodle ==
      Depends on::Atlas (inferred)
        Moodle.wiki:1: It uses [[Uses::LDAP]].
        LDAP.wiki:3: It runs on [[Runs on::web01]].
        Property/Depends_on.wiki:1: It [[Is transitive::true|chains]] over [[Follows from::Runs on]] and [[Follows from::Uses]].
        Web01.wiki:1: (Web01 redirects to Atlas)

    """
  files: List<File> = [
    runs_on_with_inverse,
    ("Property/Uses.wiki", "A service.\n"),
    (
      "Property/Depends_on.wiki",
      "It [[Is transitive::true|chains]] over [[Follows from::Runs on]] and [[Follows from::Uses]].\n",
    ),
    ("Moodle.wiki", "It uses [[Uses::LDAP]].\n"),
    ("LDAP.wiki", "It uses [[Uses::DNS]].\n\nIt runs on [[Runs on::web01]].\n"),
    ("DNS.wiki", "It runs on [[Runs on::Atlas]].\n"),
    ("Atlas.wiki", "A server.\n"),
    ("Web01.wiki", "#REDIRECT [[Atlas]]\n"),
  ]
  with_wiki(files, () => {
    expect run_command("why w Moodle Depends_on Atlas") == CommandResult { stdout: expected }
  })
}

test "a chain or a nesting that can't be used gets a warning" with scenarios {
  expected = """
    Warning: Moodle.wiki:1: a declaration is ignored, since Follows from belongs on a property's page
    Warning: Property/Near.wiki:1: a declaration is ignored, since Follows from can't be "Runs on >"
    Warning: Property/Near.wiki:2: a declaration is ignored, since Follows from can't be "Runs on > Has type"
    Warning: Property/Near.wiki:3: a declaration is ignored, since the types along Cores > Runs on don't fit
    Warning: Property/Near.wiki:4: a declaration is ignored, since the types along Runs on > Cores don't fit
    Warning: Property/Near.wiki:5: Property:Run on has no page, so it's misspelled or nothing is declared of it
    Warning: Property/Near.wiki:6: a declaration is ignored, since only a transitive property that isn't single-valued can be nested
    Warning: Property/Part_of.wiki:1: a declaration is ignored, since only a transitive property that isn't single-valued can be nested
    10 facts (0 inferred), 0 contradictions, 8 warnings

    """
  files: List<File> = [
    ("Property/Runs_on.wiki", "A server.\n"),
    ("Property/Cores.wiki", "A [[Has type::Number]].\n"),
    ("Moodle.wiki", "It runs on [[Runs on::Atlas]], [[Follows from::Runs on]].\n"),
    ("Atlas.wiki", "It has [[Cores::8]] cores.\n"),
    (
      "Property/Near.wiki",
      "[[Follows from::Runs on >]]\n[[Follows from::Runs on > Has type]]\n"
        + "[[Follows from::Cores > Runs on]]\n[[Follows from::Runs on > Cores]]\n"
        + "[[Follows from::Run on > Run on]]\n[[Is nested::true]]\n"
        + "<!-- [[Follows from::Runs on]] -->\n",
    ),
    (
      "Property/Part_of.wiki",
      "[[Is transitive::true]] [[Is single-valued::true]] [[Is nested::true]]\n",
    ),
  ]
  with_wiki(files, () => {
    expect run_command("check w --strict") == CommandResult { exit_code: 1, stdout: expected }
  })
}

test "a service that isn't where its server is gets reported" with scenarios {
  expected = """
    Contradiction: Moodle has 2 values for Located in
      Located in::Room 101 (inferred)
        Atlas.wiki:1: It hosts [[Hosts::Moodle]].
        Atlas.wiki:3: It stands in [[Located in::Room 101]].
        Property/Located_in.wiki:5: A service is [[Follows from::Runs on > Located in|where its server is]].
        Property/Runs_on.wiki:1: A server [[Inverse of::Hosts|hosts]] it.
      Located in::Room 202
        Moodle.wiki:1: It is kept in [[Located in::Room 202]].
      Values must be nested
        Property/Located_in.wiki:3: Places are [[Is nested::true|nested]].

    17 facts (6 inferred), 1 contradiction, 0 warnings

    """
  files: List<File> = [
    runs_on_with_inverse,
    located_in_nested_with_chain,
    ("Atlas.wiki", "It hosts [[Hosts::Moodle]].\n\nIt stands in [[Located in::Room 101]].\n"),
    ("Moodle.wiki", "It is kept in [[Located in::Room 202]].\n"),
    ("Mail.wiki", "It runs on [[Runs on::Atlas]] in [[Located in::Turing]].\n"),
    ("Room_101.wiki", "It is in [[Located in::Turing]].\n"),
    ("Room_202.wiki", "It is in [[Located in::Turing]].\n"),
  ]
  with_wiki(files, () => {
    expect run_command("check w") == CommandResult { exit_code: 1, stdout: expected }
  })
}

test "only a page's nearest values are flagged" with scenarios {
  expected = """
    == Atlas ==
    ! Located in  Room 101  Atlas.wiki:1
    ! Located in  Room 202  Atlas.wiki:3
      Located in  Turing    Atlas.wiki:1

    == Zeus ==
      Located in  Lovelace  through Room 5
      Located in  Room 5    Zeus.wiki:1
      Located in  Turing    through Room 5

    == Room 5 ==
    ! Located in  Lovelace  Room_5.wiki:3
    ! Located in  Turing    Room_5.wiki:1

    """
  files: List<File> = [
    located_in_nested,
    (
      "Atlas.wiki",
      "It is in [[Located in::Room 101]] of [[Located in::Turing]].\n\n"
        + "Go to [[Located in::Room 202]].\n",
    ),
    ("Room_101.wiki", "It is in [[Located in::Turing]].\n"),
    ("Zeus.wiki", "It is in [[Located in::Room 5]].\n"),
    ("Room_5.wiki", "It is in [[Located in::Turing]].\n\nIt is in [[Located in::Lovelace]].\n"),
  ]
  with_wiki(files, () => {
    expect run_command("boxes w Atlas Zeus Room_5") == CommandResult { stdout: expected }
  })
}

test "a page that's inside itself is reported, but not what's in it" with scenarios {
  expected = """
    Contradiction: Campus is inside itself by Located in
      Located in::Campus (inferred)
        Campus.wiki:1: It is in [[Located in::Hall]].
        Hall.wiki:1: It is on [[Located in::Campus]].
        Property/Located_in.wiki:1: It [[Is transitive::true|chains]].
      Values must be nested
        Property/Located_in.wiki:3: Places are [[Is nested::true|nested]].

    Contradiction: Hall is inside itself by Located in
      Located in::Hall (inferred)
        Hall.wiki:1: It is on [[Located in::Campus]].
        Campus.wiki:1: It is in [[Located in::Hall]].
        Property/Located_in.wiki:1: It [[Is transitive::true|chains]].
      Values must be nested
        Property/Located_in.wiki:3: Places are [[Is nested::true|nested]].

    8 facts (3 inferred), 2 contradictions, 0 warnings

    """
  files: List<File> = [
    located_in_nested,
    ("Campus.wiki", "It is in [[Located in::Hall]].\n"),
    ("Hall.wiki", "It is on [[Located in::Campus]].\n"),
    ("Room.wiki", "It is in [[Located in::Hall]].\n"),
  ]
  with_wiki(files, () => {
    expect run_command("check w") == CommandResult { exit_code: 1, stdout: expected }
  })
}

test "places that lie one inside another contradict nothing" with scenarios {
  expected = """
    20 facts (9 inferred), 0 contradictions, 0 warnings

    """
  files: List<File> = [
    runs_on_with_inverse,
    located_in_nested_with_chain,
    ("Moodle.wiki", "It runs on [[Runs on::VM 7]] on [[Located in::North Campus]].\n"),
    ("VM_7.wiki", "It runs on [[Runs on::Atlas]].\n"),
    ("Atlas.wiki", "It is in [[Located in::Room 101]] of [[Located in::Turing]].\n"),
    ("Room_101.wiki", "It is in [[Located in::Turing]].\n"),
    ("Turing.wiki", "It is on [[Located in::North Campus]].\n"),
  ]
  with_wiki(files, () => {
    expect run_command("check w --strict") == CommandResult { stdout: expected }
  })
}

test "a slip in a place's capitals makes up no contradiction" with scenarios {
  expected = """
    5 facts (0 inferred), 0 contradictions, 0 warnings

    """
  files: List<File> = [
    located_in_nested,
    ("North_Campus.wiki", "A campus.\n"),
    ("Turing.wiki", "It is on [[Located in::North Campus]].\n"),
    ("Atlas.wiki", "It is in [[Located in::Turing]], on the [[Located in::north campus]].\n"),
  ]
  with_wiki(files, () => {
    expect run_command("check w --strict") == CommandResult { stdout: expected }
  })
}

test "a slip in a property, a value, a section's page or a redirect costs no fact" with scenarios {
  expected = """
    == Atlas ==
      (also called Web01)
      Hosts  Mail    inverse of Runs on
      Hosts  Moodle  inverse of Runs on

    == Mail ==
      Runs on  Atlas  Mail.wiki:1

    == Moodle ==
      Runs on  Atlas  Moodle.wiki:1

    == Property:Runs on ==
      Inverse of        Hosts  Property/Runs_on.wiki:1
      Is single-valued  true   Property/Runs_on.wiki:3

    """
  files: List<File> = [
    runs_on_one_with_inverse,
    ("Atlas.wiki", "A server.\n"),
    ("Web01.wiki", "#REDIRECT [[ATLAS]]\n"),
    ("Moodle.wiki", "It runs on [[Runs on::ATLAS]].\n"),
    ("Mail.wiki", "It runs on [[RUNS ON::aTLAS#Disks]], that is, on [[Runs on::WEB01]].\n"),
  ]
  with_wiki(files, () => {
    expect run_command("boxes w") == CommandResult { stdout: expected }
  })
}

test "a report shows each page's own title, and quotes a slip as it's written" with scenarios {
  expected = """
    Contradiction: Library catalog has 2 values for Runs on
      Runs on::Atlas
        Library_catalog.wiki:1: It runs on [[Runs On::WEB01]].
        Web01.wiki:1: (Web01 redirects to Atlas)
      Runs on::Zeus (inferred)
        Zeus.wiki:1: It hosts the [[Hosts::library Catalog]].
        Property/Runs_on.wiki:1: A server [[Inverse of::Hosts|hosts]] it.
      Only one is allowed
        Property/Runs_on.wiki:3: There's just [[Is single-valued::true|one]].

    6 facts (2 inferred), 1 contradiction, 0 warnings

    """
  files: List<File> = [
    runs_on_one_with_inverse,
    ("Atlas.wiki", "A server.\n"),
    ("Web01.wiki", "#REDIRECT [[ATLAS]]\n"),
    ("Zeus.wiki", "It hosts the [[Hosts::library Catalog]].\n"),
    ("Library_catalog.wiki", "It runs on [[Runs On::WEB01]].\n"),
  ]
  with_wiki(files, () => {
    expect run_command("check w") == CommandResult { exit_code: 1, stdout: expected }
  })
}

test "why forgives a slip in its own names, and in a chain's steps" with scenarios {
  expected = """
    == Moodle ==
      Located in::North Campus (inferred)
        Moodle.wiki:1: It runs on [[Runs on::ATLAS]].
        Atlas.wiki:1: It stands on the [[Located in::NORTH_CAMPUS]].
        Property/Located_in.wiki:1: A service is [[Follows from::Runs On > LOCATED IN|where its server is]].

    """
  files: List<File> = [
    runs_on_one_with_inverse,
    (
      "Property/Located_in.wiki",
      "A service is [[Follows from::Runs On > LOCATED IN|where its server is]].\n",
    ),
    ("North_Campus.wiki", "A campus.\n"),
    ("Moodle.wiki", "It runs on [[Runs on::ATLAS]].\n"),
    ("Atlas.wiki", "It stands on the [[Located in::NORTH_CAMPUS]].\n"),
  ]
  with_wiki(files, () => {
    expect run_command("why w MOODLE 'located IN' 'north campus'")
      == CommandResult { stdout: expected }
  })
}

test "case is forgiven in any alphabet, but not in text or in a name with no page" with scenarios {
  expected = """
    == Gate A ==
      Near  Ecole     Gate_A.wiki:1
      Near  Old Hall  Gate_A.wiki:3
      Near  Old hall  Gate_A.wiki:3
      Near  STRASSE   Gate_A.wiki:1
      Near  École     Gate_A.wiki:1
      Near  Москва    Gate_A.wiki:1
      Sign  ÉCOLE     Gate_A.wiki:5

    """
  files: List<File> = [
    ("Property/Near.wiki", "A place.\n"),
    ("Property/Sign.wiki", "Some [[Has type::Text]].\n"),
    ("École.wiki", "A school.\n"),
    ("Straße.wiki", "A street.\n"),
    ("Москва.wiki", "A room.\n"),
    (
      "Gate_A.wiki",
      "See [[Near::ÉCOLE]], [[Near::Ecole]], [[Near::STRASSE]] and [[Near::МОСКВА]].\n\nPass [[Near::Old hall]] and [[Near::Old Hall]].\n\nIt says [[Sign::ÉCOLE]].\n",
    ),
  ]
  with_wiki(files, () => {
    expect run_command("boxes w 'GATE a'") == CommandResult { stdout: expected }
  })
}

test "boxes forgives a slip in its own names, in an inverse and in a property's redirect"
    with scenarios {
  expected = """
    == IT Desk ==
      Looks after  Moodle  inverse of Owned by

    == Property:Looks after ==
      Inverse of  Owned by  Property/Looks_after.wiki:1

    """
  files: List<File> = [
    ("Property/Owned_by.wiki", "A team.\n"),
    ("Property/Looks_after.wiki", "See [[Inverse of::Owned By]].\n"),
    ("Property/Run_by.wiki", "#REDIRECT [[Property:OWNED BY]]\n"),
    ("IT_Desk.wiki", "A team.\n"),
    ("Moodle.wiki", "It is run by the [[Run By::it desk]].\n"),
  ]
  with_wiki(files, () => {
    expect run_command("boxes w 'it desk' 'property:LOOKS AFTER'")
      == CommandResult { stdout: expected }
  })
}

test "a slip keeps a property's type, but a property with no page keeps its case" with scenarios {
  expected = """
    Warning: Moodle.wiki:3: Property:Owned by has no page, so it's misspelled or nothing is declared of it
    Warning: Moodle.wiki:5: Property:Owned By has no page, so it's misspelled or nothing is declared of it
    5 facts (0 inferred), 0 contradictions, 2 warnings

    """
  files: List<File> = [
    ("Property/Went_live.wiki", "[[Is single-valued::true|One]] [[Has type::Date]].\n"),
    (
      "Moodle.wiki",
      "It opened on [[Went Live::9 Jan 2027]], or [[WENT LIVE::2027-01-09]].\n\nIt is [[Owned by::Ops]].\n\nIt is [[Owned By::Ops]].\n",
    ),
  ]
  with_wiki(files, () => {
    expect run_command("check w --strict") == CommandResult { exit_code: 1, stdout: expected }
  })
}

test "a fence that opens in the middle of a line gets a warning" with scenarios {
  expected = """
    Warning: Moodle.wiki:1: marks below may be misread, since a fence only opens at the start of a line
    3 facts (0 inferred), 0 contradictions, 1 warning

    """
  files: List<File> = [
    runs_on_one,
    (
      "Moodle.wiki",
      "To restart it, run: ```\nsystemctl restart moodle\n```\n"
        + "It runs on [[Runs on::Atlas]].\n\nTo stop it, run: ```\nsystemctl stop moodle\n```\n"
        + "It runs on [[Runs on::Zeus]].\n",
    ),
    (
      "Portal.wiki",
      "Type ```ls``` first, and then:\n```\nsystemctl restart portal\n```\n"
        + "It runs on [[Runs on::Zeus]].\n\nA fence starts with ``` in Markdown.\n",
    ),
  ]
  with_wiki(files, () => {
    expect run_command("check w --strict") == CommandResult { exit_code: 1, stdout: expected }
  })
}

test "backticks in Ukrainian words get a warning, and those beside Chinese don't" with scenarios {
  expected = """
    Warning: A.wiki:1: a mark may be misread, since a backtick on its line may not be meant for code
    Warning: B.wiki:1: a mark may be misread, since a backtick on its line may not be meant for code
    5 facts (0 inferred), 0 contradictions, 2 warnings

    """
  files: List<File> = [
    runs_on_one,
    (
      "A.wiki",
      "Сайт комп`ютерного класу працює на [[Runs on::Atlas]] і з`єднаний з мережею.\n"
        + "Він працює на [[Runs on::Zeus]].\n",
    ),
    ("B.wiki", "Для комп`ютера пишіть `[[Runs on::Hermes]]` обов`язково.\n"),
    ("C.wiki", "用`ls`查看[[Runs on::Atlas]]。\n"),
    ("D.wiki", "Введіть «`ls`» на [[Runs on::Atlas]].\n"),
  ]
  with_wiki(files, () => {
    expect run_command("check w --strict") == CommandResult { exit_code: 1, stdout: expected }
  })
}

test "a quote keeps its sentence's not" with scenarios {
  expected = """
    == A ==
      Runs on::Ares
        A.wiki:1: Неверно, что в 2020 г. он работал на [[Runs on::Ares]].
      Runs on::Atlas
        A.wiki:3: It no longer runs <syntaxhighlight lang="sh" inline>httpd</syntaxhighlight> on [[Runs on::Atlas]].
      Runs on::Eos
        A.wiki:6: \{\{Warning}} It no longer runs on [[Runs on::Eos]].
      Runs on::Ra
        A.wiki:9: It is on [[Runs on::Ra]].
      Runs on::Zeus
        A.wiki:11: It is not, as Ö. Yilmaz says, on [[Runs on::Zeus]].

    """
  files: List<File> = [
    runs_on_one,
    (
      "A.wiki",
      "Это сервис. Неверно, что в 2020 г. он работал на [[Runs on::Ares]]. Его нет.\n\n"
        + "It no longer runs <syntaxhighlight lang=\"sh\" inline>httpd</syntaxhighlight> on [[Runs on::Atlas]].\n"
        + "\n\{\{Warning}} It no longer runs\non [[Runs on::Eos]]. Ask us.\n\n\{\{Stub}}\n"
        + "It is on [[Runs on::Ra]].\n\nIt is not, as Ö. Yilmaz says, on [[Runs on::Zeus]].\n\n"
        + "Never type <source inline>[[Runs on::Hermes]]</source> here.\n",
    ),
  ]
  with_wiki(files, () => {
    expect run_command("why w A") == CommandResult { stdout: expected }
  })
}

test "spaces or tabs before a redirect don't matter" with scenarios {
  expected = """
    2 facts (0 inferred), 0 contradictions, 0 warnings

    """
  files: List<File> = [
    runs_on_one,
    (
      "Moodle.wiki",
      "It runs on [[Runs on::Web01]]. That is [[Runs on::Web02]], or [[Runs on::Atlas]].\n",
    ),
    ("Atlas.wiki", "A server.\n"),
    ("Web01.wiki", " #REDIRECT [[Atlas]]\n"),
    ("Web02.wiki", "\n\t#redirect [[Atlas]] [[Runs on::Zeus]]\n"),
    ("Guide.wiki", "To give a page another name, write:\n #REDIRECT [[Atlas]]\n"),
  ]
  with_wiki(files, () => {
    expect run_command("check w --strict") == CommandResult { stdout: expected }
  })
}

test "a mistyped redirect gets a warning" with scenarios {
  expected = """
    Warning: Web01.wiki:1: the redirect is ignored, since it isn't #REDIRECT [[Name]] at the top of its page
    Warning: Web02.wiki:1: the redirect is ignored, since it isn't #REDIRECT [[Name]] at the top of its page
    Warning: Web03.wiki:2: the redirect is ignored, since it isn't #REDIRECT [[Name]] at the top of its page
    Warning: Web04.wiki:1: the redirect is ignored, since "" can't be a page's name
    1 fact (0 inferred), 0 contradictions, 4 warnings

    """
  files: List<File> = [
    runs_on_one,
    ("Atlas.wiki", "A server.\n"),
    (
      "Guide.wiki",
      "#Stop the service.\n#Redirect the traffic to [[Atlas]].\n\n<pre>\n"
        + "#REDIRECT [[Atlas]]\n</pre>\n",
    ),
    ("Web01.wiki", "#REDIRECT Atlas\n"),
    ("Web02.wiki", "#REDIRECT [[Atlas\n"),
    ("Web03.wiki", "__NOTOC__\n#REDIRECT [[Atlas]]\n"),
    ("Web04.wiki", "#REDIRECT [[]]\n"),
  ]
  with_wiki(files, () => {
    expect run_command("check w --strict") == CommandResult { exit_code: 1, stdout: expected }
  })
}

test "a slip that fits different pages gets a warning, in a mark or a redirect" with scenarios {
  expected = """
    Warning: Portal.wiki:2: AIx means no page, since it fits several: AIX, Aix
    Warning: Unix.wiki:1: AIx means no page, since it fits several: AIX, Aix
    3 facts (0 inferred), 0 contradictions, 2 warnings

    """
  files: List<File> = [
    runs_on_one,
    ("AIX.wiki", "A system.\n"),
    ("Aix.wiki", "A town.\n"),
    ("Moodle.wiki", "It runs on [[Runs on::AIX]].\n"),
    ("Portal.wiki", "A service.\nIt runs on [[Runs on::AIx]].\n"),
    ("Unix.wiki", "#REDIRECT [[AIx]]\n"),
  ]
  with_wiki(files, () => {
    expect run_command("check w --strict") == CommandResult { exit_code: 1, stdout: expected }
  })
}

test "a redirect that mends capitals gives one value, in its new spelling" with scenarios {
  expected = """
    == Atlas ==
      Located in  Old Hall  Atlas.wiki:1, Atlas.wiki:2, Atlas.wiki:3

    == Old Hall ==
      (no page yet)
      (also called Old hall)
      Holds  Atlas  inverse of Located in

    """
  files: List<File> = [
    runs_on_one,
    located_in_one_with_inverse,
    ("Old_hall.wiki", "#REDIRECT [[Old Hall]]\n"),
    (
      "Atlas.wiki",
      "It is in [[Located in::Old Hall]].\nSome say [[Located in::Old hall]].\n"
        + "The door says [[Located in::OLD HALL]].\n",
    ),
  ]
  with_wiki(files, () => {
    expect run_command("boxes w Atlas 'Old hall'") == CommandResult { stdout: expected }
  })
}

test "a redirect that mends capitals is no loop, but one to its exact title is" with scenarios {
  expected = """
    Warning: Zeus.wiki:1: the redirects from Zeus go round in a loop, so that name stands for them all
    5 facts (1 inferred), 0 contradictions, 1 warning

    """
  files: List<File> = [
    runs_on_one,
    located_in_one_with_inverse,
    ("Old_hall.wiki", "#REDIRECT [[Old Hall]]\n"),
    (
      "Atlas.wiki",
      "It is in [[Located in::Old Hall]].\nSome say [[Located in::Old hall]].\n"
        + "The door says [[Located in::OLD HALL]].\n",
    ),
    ("Zeus.wiki", "#REDIRECT [[Zeus]]\n"),
  ]
  with_wiki(files, () => {
    expect run_command("check w --strict") == CommandResult { exit_code: 1, stdout: expected }
  })
}

test "a mending redirect is cited for each name that needs it, but not for its target"
    with scenarios {
  expected = """
    == Atlas ==
      Runs on::Old Hall
        Atlas.wiki:1: It is in [[Runs on::@]].

    """
  with_wiki([runs_on_one, ("Old_hall.wiki", "#REDIRECT [[Old Hall]]\n")], () => {
    redirect = "    Old_hall.wiki:1: (Old hall redirects to Old Hall)\n"
    for name in ["Old Hall", "Old Hall#Door", "Old hall", "OLD HALL"] {
      write_file("w/Atlas.wiki", "It is in [[Runs on::{name}]].\n")
      stdout = expected.replace("@", name) + if name == "Old Hall" { "" } else { redirect }
      expect run_command("why w Atlas") == CommandResult { stdout }
    }
  })
}

test "boxes and why accept either name of a mending redirect, even with no facts" with scenarios {
  expected = """
    == Old Hall ==
      (no page yet)
      (also called Old hall)
      (no facts)

    """
  files: List<File> = [
    ("Old_hall.wiki", "#REDIRECT [[Old Hall]]\n"),
    ("Web01.wiki", "#REDIRECT [[Atlas]]\n"),
  ]
  with_wiki(files, () => {
    for name in ["Old hall", "Old Hall", "OLD HALL"] {
      expect run_command("boxes w '{name}'") == CommandResult { stdout: expected }
      expect run_command("why w '{name}'")
        == CommandResult { exit_code: 1, stderr: "wikifacts: Old Hall has no such fact\n" }
    }

    expect run_command("boxes w") == CommandResult {}
    expect run_command("boxes w Web01") == refusal("the wiki has no page called Web01")
  })
}

test "a section is cut from the longest page, but not from a slip that fits several"
    with scenarios {
  expected = """
    == Atlas ==
      Near  AIx#Top  Atlas.wiki:4
      Near  Aix      Atlas.wiki:5
      Near  Rack     Atlas.wiki:2
      Near  Rack #1  Atlas.wiki:1
      Near  Rack #2  Atlas.wiki:3

    """
  files: List<File> = [
    ("Property/Near.wiki", "A place.\n"),
    ("Rack.wiki", "A frame.\n"),
    ("Rack_#1.wiki", "The first.\n"),
    ("AIX.wiki", "A system.\n"),
    ("Aix.wiki", "A town.\n"),
    (
      "Atlas.wiki",
      "It is by [[Near::RACK #1#Power]].\nIt is by [[Near::RACK#Doors]].\n"
        + "It is by [[Near::Rack #2]].\nIt is by [[Near::AIx#Top]].\n"
        + "It is by [[Near::Aix#Top]].\n",
    ),
  ]
  with_wiki(files, () => {
    expect run_command("boxes w Atlas") == CommandResult { stdout: expected }
  })
}

test "a redirect to other capitals is cited just where it's needed, with or without a page"
    with scenarios {
  expected = """
    == Atlas ==
      In::Old Hall
        Atlas.wiki:1: It is in [[In::Old Hall]].
      Near::Old Hall
        Atlas.wiki:2: It is by [[Near::Old Hall#Door]].
        Old_hall.wiki:1: (Old hall redirects to Old Hall)
      Owner::IT Desk
        Atlas.wiki:3: Ask the [[Owner::IT DESK]].
      Support::IT Desk
        Atlas.wiki:4: Or ring the [[Support::IT desk]].
        IT_desk.wiki:1: (IT desk redirects to IT Desk)

    """
  files: List<File> = [
    ("Old_hall.wiki", "#REDIRECT [[Old Hall]]\n"),
    ("IT_Desk.wiki", "A team.\n"),
    ("IT_desk.wiki", "#REDIRECT [[IT Desk]]\n"),
    (
      "Atlas.wiki",
      "It is in [[In::Old Hall]].\nIt is by [[Near::Old Hall#Door]].\n"
        + "Ask the [[Owner::IT DESK]].\nOr ring the [[Support::IT desk]].\n",
    ),
  ]
  with_wiki(files, () => {
    expect run_command("why w Atlas") == CommandResult { stdout: expected }
  })
}

test "warnings on one line keep their order, and an unclosed switch comes before a comment"
    with scenarios {
  expected = """
    Warning: Moodle.wiki:1: a mark is ignored, since it isn't closed before the next link or the paragraph's end
    Warning: Moodle.wiki:1: #set is ignored, since only marks in sentences are read
    Warning: Moodle.wiki:1: a mark may be misread, since a backtick on its line may not be meant for code
    Warning: Moodle.wiki:1: marks below may be misread, since a fence only opens at the start of a line
    Warning: Moodle.wiki:1: AIx means no page, since it fits several: AIX, Aix
    Warning: Moodle.wiki:3: the rest of the page is ignored, since [[SMW::off]] is never closed
    Warning: Moodle.wiki:3: the rest of the page is ignored, since <!-- is never closed
    Warning: Web01.wiki:1: the redirect is ignored, since it isn't #REDIRECT [[Name]] at the top of its page
    2 facts (0 inferred), 0 contradictions, 8 warnings

    """
  files: List<File> = [
    runs_on_one,
    ("AIX.wiki", "A system.\n"),
    ("Aix.wiki", "A town.\n"),
    (
      "Moodle.wiki",
      "It`s new, that`s all: [[Runs on::AIx#Top]] \{\{#set: Cores=8}} ``` [[Runs on::Zeus\n"
        + "\n[[SMW::off]] <!--\n",
    ),
    ("Web01.wiki", " #REDIRECT Atlas\n"),
  ]
  with_wiki(files, () => {
    expect run_command("check w") == CommandResult { stdout: expected }
  })
}

test "one page may have a #tag block, a listed fence, nested code, templates and a table"
    with scenarios {
  expected = """
    == Moodle ==
      Runs on  Atlas  Moodle.wiki:7, Moodle.wiki:13

    """
  files: List<File> = [
    runs_on_one,
    (
      "Moodle.wiki",
      "\{\{#tag:pre|[[Runs on::Hermes]]}}\n* ```\n  [[Runs on::Hermes]]\n  ```\n"
        + "<code>a <code>b</code> [[Runs on::Hermes]]</code>\n\{\{Infobox\n"
        + " | host = [[Runs on::Atlas]]\n}}\n \{\{Infobox\n | host = [[Runs on::Hermes]]\n }}\n"
        + "\{|\n | [[Runs on::<code>Atlas</code>]]\n|}\n",
    ),
  ]
  with_wiki(files, () => {
    expect run_command("boxes w Moodle") == CommandResult { stdout: expected }
  })
}

test "of declarations that disagree the first counts, and both are reported" with scenarios {
  expected = """
    Contradiction: Property:In has 2 values for Is nested
      Is nested::false
        Property/In.wiki:2: Places are [[Is nested::false|not nested]].
      Is nested::true
        Property/In.wiki:3: Places are [[Is nested::true|nested]].

    Contradiction: Property:Near has 2 values for Is transitive
      Is transitive::false
        Property/Near.wiki:1: It [[Is transitive::no|stops]].
      Is transitive::true
        Property/Near.wiki:2: It [[Is transitive::yes|chains]].

    9 facts (0 inferred), 2 contradictions, 0 warnings

    """
  files: List<File> = [
    (
      "Property/In.wiki",
      "It [[Is transitive::true|chains]].\nPlaces are [[Is nested::false|not nested]].\n"
        + "Places are [[Is nested::true|nested]].\n",
    ),
    ("Property/Near.wiki", "It [[Is transitive::no|stops]].\nIt [[Is transitive::yes|chains]].\n"),
    ("Atlas.wiki", "It is in [[In::Room 1]] and [[In::Room 2]], by [[Near::Zeus]].\n"),
    ("Zeus.wiki", "It is by [[Near::Hera]].\n"),
  ]
  with_wiki(files, () => {
    expect run_command("check w") == CommandResult { exit_code: 1, stdout: expected }
  })
}

test "a contradiction cites a property's redirect, and keeps a value that isn't of its type"
    with scenarios {
  expected = """
    Contradiction: Atlas has 2 values for Cores
      Cores::1000
        Atlas.wiki:1: It has [[Cores::1,000]] cores.
        Atlas.wiki:2: That is [[CPUs::1000.0]].
        Property/Cores.wiki:1: A [[Has type::Number]].
        Property/CPUs.wiki:1: (Property:CPUs redirects to Property:Cores)
      Cores::many
        Atlas.wiki:3: Some say [[Cores::many]].
        Property/Cores.wiki:1: A [[Has type::Number]].
      Only one is allowed
        Property/CPUs.wiki:2: Just [[Is single-valued::true|one]].
        Property/CPUs.wiki:1: (Property:CPUs redirects to Property:Cores)

    Warning: Atlas.wiki:3: "many" isn't a number, so it's compared as it's written
    4 facts (0 inferred), 1 contradiction, 1 warning

    """
  files: List<File> = [
    ("Property/Cores.wiki", "A [[Has type::Number]].\n"),
    ("Property/CPUs.wiki", "#REDIRECT [[Property:Cores]]\nJust [[Is single-valued::true|one]].\n"),
    (
      "Atlas.wiki",
      "It has [[Cores::1,000]] cores.\nThat is [[CPUs::1000.0]].\nSome say [[Cores::many]].\n",
    ),
  ]
  with_wiki(files, () => {
    expect run_command("check w") == CommandResult { exit_code: 1, stdout: expected }
  })
}
