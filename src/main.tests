// These tests run the real main on a simulated machine, and check what each command prints. Those
// in end_to_end/ do the same for one subject each.
import server/scenarios { CommandResult, run_command, start_command, write_file }
import ./end_to_end/samples { File, campus }

// Runs a scene in which the folder w holds just these files.
pub fn with_wiki(files: [File], scene: fn()) {
  scenarios.run(main, autostart: false, () => {
    for (file, text) in files { write_file("w/{file}", text) }
    scene()
  })
}

pub fn refusal(message: Str) -> CommandResult {
  CommandResult { exit_code: 2, stderr: "wikifacts: {message}\n" }
}

test "each page gets a fact box" with scenarios {
  expected = """
    == .NET ==
      (no facts)

    == Atlas ==
      (also called Web01)
      Hosts  Moodle  Atlas.wiki:3
      In     Hall    through Room 1
      In     Room 1  Atlas.wiki:1

    == Moodle ==
      Runs on  Atlas  Moodle.wiki:1

    == Property:In ==
      Is transitive  true  Property:In.wiki:1

    == Property:Runs on ==
      Inverse of        Hosts  Property/Runs_on.wiki:1
      Is single-valued  true   Property/Runs_on.wiki:1

    == Room 1 ==
      In  Hall  Room 1.wiki:1

    """
  with_wiki(campus, () => {
    expect run_command("boxes w") == CommandResult { stdout: expected }
  })
}

test "a box flags each side of a contradiction" with scenarios {
  expected = """
    == Moodle ==
    ! Runs on  Atlas  Moodle.wiki:1
    ! Runs on  Zeus   inverse of Hosts

    == Mail ==
      (no page yet)
      Runs on  Zeus  inverse of Hosts

    """
  with_wiki(campus, () => {
    write_file("w/Zeus.wiki", "It has [[Hosts::Moodle]] and [[Hosts::Mail]].")
    expect run_command("boxes w moodle Mail") == CommandResult { stdout: expected }
    expect run_command("boxes w web01") == run_command("boxes w Atlas")
    expect run_command("boxes w Atlas Hera") == refusal("the wiki has no page called Hera")
  })
}

test "two names for one page, and a value in a comment, contradict nothing" with scenarios {
  with_wiki(campus, () => {
    expect run_command("check w --strict")
      == CommandResult { stdout: "8 facts (1 inferred), 0 contradictions, 0 warnings\n" }
  })
}

test "a contradiction comes with the sentences behind both sides" with scenarios {
  expected = """
    Contradiction: Moodle has 2 values for Runs on
      Runs on::Atlas
        Moodle.wiki:1: It runs on [[Runs on::web01]].
        Web01.wiki:1: (Web01 redirects to Atlas)
      Runs on::Zeus (inferred)
        Zeus.wiki:1: It has [[Hosts::Moodle]].
        Property/Runs_on.wiki:1: See [[Inverse of::Hosts]].
      Only one is allowed
        Property/Runs_on.wiki:1: One host each [[Is single-valued::true]].

    10 facts (2 inferred), 1 contradiction, 0 warnings

    """
  with_wiki(campus, () => {
    write_file("w/Zeus.wiki", "Old. It has [[Hosts::Moodle]].")
    expect run_command("check w") == CommandResult { exit_code: 1, stdout: expected }
  })
}

test "a contradiction shows how its rule came to apply" with scenarios {
  expected = """
    Contradiction: A has 2 values for Cores
      Cores::1000
        A.wiki:1: [[Cores::1,000]]
        Property/Cores.wiki:1: [[Has type::Number]]
      Cores::8
        A.wiki:3: [[Cores::8]]
        Property/Cores.wiki:1: [[Has type::Number]]
      Only one is allowed
        Property/CPUs.wiki:2: [[Is single-valued::true]]
        Property/CPUs.wiki:1: (Property:CPUs redirects to Property:Cores)

    4 facts (0 inferred), 1 contradiction, 0 warnings

    """
  files: List<File> = [
    ("Property/Cores.wiki", "[[Has type::Number]]"),
    ("Property/CPUs.wiki", "#REDIRECT [[Property:Cores]]\n[[Is single-valued::true]]"),
    ("A.wiki", "[[Cores::1,000]]\n\n[[Cores::8]]"),
  ]
  with_wiki(files, () => {
    expect run_command("check w") == CommandResult { exit_code: 1, stdout: expected }
  })
}

test "a contradiction cites a property's redirect, and keeps a value that isn't of its type"
    with scenarios {
  expected = """
    Contradiction: Atlas has 2 values for Cores
      Cores::1000
        Atlas.wiki:1: It has [[Cores::1,000]] cores.
        Atlas.wiki:2: That is [[CPUs::1000.0]].
        Property/Cores.wiki:1: A [[Has type::Number]].
        Property/CPUs.wiki:1: (Property:CPUs redirects to Property:Cores)
      Cores::many
        Atlas.wiki:3: Some say [[Cores::many]].
        Property/Cores.wiki:1: A [[Has type::Number]].
      Only one is allowed
        Property/CPUs.wiki:2: Just [[Is single-valued::true|one]].
        Property/CPUs.wiki:1: (Property:CPUs redirects to Property:Cores)

    Warning: Atlas.wiki:3: "many" isn't a number, so it's compared as it's written
    4 facts (0 inferred), 1 contradiction, 1 warning

    """
  files: List<File> = [
    ("Property/Cores.wiki", "A [[Has type::Number]].\n"),
    ("Property/CPUs.wiki", "#REDIRECT [[Property:Cores]]\nJust [[Is single-valued::true|one]].\n"),
    (
      "Atlas.wiki",
      "It has [[Cores::1,000]] cores.\nThat is [[CPUs::1000.0]].\nSome say [[Cores::many]].\n",
    ),
  ]
  with_wiki(files, () => {
    expect run_command("check w") == CommandResult { exit_code: 1, stdout: expected }
  })
}

test "every contradiction, side, sentence and warning is printed" with scenarios {
  report = """
    Contradiction: A has 3 values for On
      On::X
        A.wiki:1: * [[On::X]]
        A.wiki:2: * [[On::x]]
        A.wiki:3: * [[On::X|it]]
        A.wiki:4: * [[on::X]]
      On::Y
        A.wiki:5: * [[On::Y]]
      On::Z
        A.wiki:6: * [[On::Z]]
      Only one is allowed
        Property/On.wiki:1: [[Is single-valued::true]]

    Contradiction: Property:Note has 2 values for Has type
      Has type::date
        Property/Note.wiki:2: * [[Has type::Date]]
      Has type::text
        Property/Note.wiki:1: * [[Has type::Text]]

    Warning: A.wiki:8: a mark is ignored, since it has no value
    Warning: A.wiki:9: the rest of the page is ignored, since <!-- is never closed
    7 facts (0 inferred), 2 contradictions, 2 warnings

    """
  box = """
    == A ==
      Note  a  A.wiki:7
    ! On    X  A.wiki:1, A.wiki:2, A.wiki:3, A.wiki:4
    ! On    Y  A.wiki:5
    ! On    Z  A.wiki:6

    """
  marks = ["On::X", "On::x", "On::X|it", "on::X", "On::Y", "On::Z", "Note::a", "On::"]
  files: List<File> = [
    ("Property/On.wiki", "[[Is single-valued::true]]"),
    ("Property/Note.wiki", "* [[Has type::Text]]\n* [[Has type::Date]]"),
    ("A.wiki", marks.map(mark => "* [[{mark}]]\n").join("") + "<!--"),
  ]
  with_wiki(files, () => {
    expect run_command("check w") == CommandResult { exit_code: 1, stdout: report }
    expect run_command("boxes w A") == CommandResult { stdout: box }
  })
}

test "a warning only fails a strict check, and can't control the terminal" with scenarios {
  expected = """
    Warning: A.wiki:2: a mark is ignored, since "\u{fffd}[2J" can't be a page's name
    8 facts (1 inferred), 0 contradictions, 1 warning

    """
  with_wiki(campus, () => {
    write_file("w/A.wiki", "\n[[In::\u{1b}[2J]]")
    expect run_command("check w") == CommandResult { stdout: expected }
    expect run_command("check w --strict") == CommandResult { exit_code: 1, stdout: expected }
  })
}

test "why traces a fact to its sentences" with scenarios {
  expected = """
    == Atlas ==
      In::Hall (inferred)
        Atlas.wiki:1: It's in [[In::Room 1]].
        Room 1.wiki:1: Part of [[In::Hall]].
        Property:In.wiki:1: It nests [[Is transitive::true]].

    """
  with_wiki(campus, () => {
    expect run_command("why w web01 in hall") == CommandResult { stdout: expected }
    expect run_command("why w Atlas In").stdout
      == expected + "  In::Room 1\n    Atlas.wiki:1: It's in [[In::Room 1]].\n"
    expect run_command("why w Atlas").stdout.count("\n  Hosts::Moodle\n") == 1
    expect run_command("why w Moodle runs_on Web01") == run_command("why w Moodle")
    expect run_command("why w Property:In is_transitive Yes") == run_command("why w Property:In")
    expect run_command("why w Moodle runs_on Zeus")
      == CommandResult { exit_code: 1, stderr: "wikifacts: Moodle has no such fact\n" }
  })
}

test "no command prints a control character from a value or a sentence" with scenarios {
  files: List<File> = [
    ("Property/P.wiki", "[[Has type::Text]] \u{1b} [[Is single-valued::true]]"),
    ("A.wiki", "[[P::\u{1b}a]] [[P::\u{1b}b]]"),
  ]
  with_wiki(files, () => {
    printed = run_command(each("check w", "boxes w", "why w A")).stdout
    expect printed.contains("\u{fffd}a") and not printed.has('\u{1b}')
  })
}

test "a reader that goes away ends the tool with 141" with scenarios {
  with_wiki(campus, () => {
    process = start_command("boxes w")
    process.close_output()
    expect process.wait_for_exit(1m) == 141
  })
}
