// Which page a name means, given its prefix, its section and any slip in its capitals.
import server/scenarios { CommandResult, run_command }
import /src/main { with_wiki }
import ./samples { File, located_in_nested, runs_on_one, runs_on_one_with_inverse }

test "a user's page is one value however it's spelled, but not every colon ends a prefix"
    with scenarios {
  expected = """
    == A ==
      Runs on  User:Jsmith  A.wiki:1, A.wiki:2

    == B ==
    ! Runs on  Lab:North  B.wiki:2
    ! Runs on  Lab:north  B.wiki:1

    """
  files: List<File> = [
    runs_on_one,
    ("A.wiki", "It runs on [[Runs on::User:jsmith]].\nIt runs on [[Runs on::USER : Jsmith]].\n"),
    ("B.wiki", "It runs on [[Runs on::Lab:north]].\nIt runs on [[Runs on::Lab:North]].\n"),
  ]
  with_wiki(files, () => {
    expect run_command("boxes w A B") == CommandResult { stdout: expected }
  })
}

test "C# 10 and C# 11 are two values, even if there's a page C" with scenarios {
  expected = """
    == A ==
    ! Runs on  C# 10  A.wiki:1
    ! Runs on  C# 11  A.wiki:2

    == B ==
      Runs on  C  B.wiki:1, B.wiki:2

    """
  files: List<File> = [
    runs_on_one,
    ("C.wiki", "A language.\n"),
    ("A.wiki", "It runs on [[Runs on::C# 10]].\nIt runs on [[Runs on::C#_11]].\n"),
    ("B.wiki", "It runs on [[Runs on::C#Early history]].\nIt runs on [[Runs on::C]].\n"),
  ]
  with_wiki(files, () => {
    expect run_command("boxes w A B") == CommandResult { stdout: expected }
  })
}

test "a section is cut from the longest page, but not from a slip that fits several"
    with scenarios {
  expected = """
    == Atlas ==
      Near  AIx#Top  Atlas.wiki:4
      Near  Aix      Atlas.wiki:5
      Near  Rack     Atlas.wiki:2
      Near  Rack #1  Atlas.wiki:1
      Near  Rack #2  Atlas.wiki:3

    """
  files: List<File> = [
    ("Property/Near.wiki", "A place.\n"),
    ("Rack.wiki", "A frame.\n"),
    ("Rack_#1.wiki", "The first.\n"),
    ("AIX.wiki", "A system.\n"),
    ("Aix.wiki", "A town.\n"),
    (
      "Atlas.wiki",
      "It is by [[Near::RACK #1#Power]].\nIt is by [[Near::RACK#Doors]].\n"
        + "It is by [[Near::Rack #2]].\nIt is by [[Near::AIx#Top]].\n"
        + "It is by [[Near::Aix#Top]].\n",
    ),
  ]
  with_wiki(files, () => {
    expect run_command("boxes w Atlas") == CommandResult { stdout: expected }
  })
}

test "a slip in a place's capitals makes up no contradiction" with scenarios {
  expected = """
    5 facts (0 inferred), 0 contradictions, 0 warnings

    """
  files: List<File> = [
    located_in_nested,
    ("North_Campus.wiki", "A campus.\n"),
    ("Turing.wiki", "It is on [[Located in::North Campus]].\n"),
    ("Atlas.wiki", "It is in [[Located in::Turing]], on the [[Located in::north campus]].\n"),
  ]
  with_wiki(files, () => {
    expect run_command("check w --strict") == CommandResult { stdout: expected }
  })
}

test "a slip in a property, a value, a section's page or a redirect costs no fact" with scenarios {
  expected = """
    == Atlas ==
      (also called Web01)
      Hosts  Mail    inverse of Runs on
      Hosts  Moodle  inverse of Runs on

    == Mail ==
      Runs on  Atlas  Mail.wiki:1

    == Moodle ==
      Runs on  Atlas  Moodle.wiki:1

    == Property:Runs on ==
      Inverse of        Hosts  Property/Runs_on.wiki:1
      Is single-valued  true   Property/Runs_on.wiki:3

    """
  files: List<File> = [
    runs_on_one_with_inverse,
    ("Atlas.wiki", "A server.\n"),
    ("Web01.wiki", "#REDIRECT [[ATLAS]]\n"),
    ("Moodle.wiki", "It runs on [[Runs on::ATLAS]].\n"),
    ("Mail.wiki", "It runs on [[RUNS ON::aTLAS#Disks]], that is, on [[Runs on::WEB01]].\n"),
  ]
  with_wiki(files, () => {
    expect run_command("boxes w") == CommandResult { stdout: expected }
  })
}

test "a slip keeps a property's type, but a property with no page keeps its case" with scenarios {
  expected = """
    Warning: Moodle.wiki:3: Property:Owned by has no page, so it's misspelled or nothing is declared of it
    Warning: Moodle.wiki:5: Property:Owned By has no page, so it's misspelled or nothing is declared of it
    5 facts (0 inferred), 0 contradictions, 2 warnings

    """
  files: List<File> = [
    ("Property/Went_live.wiki", "[[Is single-valued::true|One]] [[Has type::Date]].\n"),
    (
      "Moodle.wiki",
      "It opened on [[Went Live::9 Jan 2027]], or [[WENT LIVE::2027-01-09]].\n\nIt is [[Owned by::Ops]].\n\nIt is [[Owned By::Ops]].\n",
    ),
  ]
  with_wiki(files, () => {
    expect run_command("check w --strict") == CommandResult { exit_code: 1, stdout: expected }
  })
}

test "case is forgiven in any alphabet, but not in text or in a name with no page" with scenarios {
  expected = """
    == Gate A ==
      Near  Ecole     Gate_A.wiki:1
      Near  Old Hall  Gate_A.wiki:3
      Near  Old hall  Gate_A.wiki:3
      Near  STRASSE   Gate_A.wiki:1
      Near  École     Gate_A.wiki:1
      Near  Москва    Gate_A.wiki:1
      Sign  ÉCOLE     Gate_A.wiki:5

    """
  files: List<File> = [
    ("Property/Near.wiki", "A place.\n"),
    ("Property/Sign.wiki", "Some [[Has type::Text]].\n"),
    ("École.wiki", "A school.\n"),
    ("Straße.wiki", "A street.\n"),
    ("Москва.wiki", "A room.\n"),
    (
      "Gate_A.wiki",
      "See [[Near::ÉCOLE]], [[Near::Ecole]], [[Near::STRASSE]] and [[Near::МОСКВА]].\n\nPass [[Near::Old hall]] and [[Near::Old Hall]].\n\nIt says [[Sign::ÉCOLE]].\n",
    ),
  ]
  with_wiki(files, () => {
    expect run_command("boxes w 'GATE a'") == CommandResult { stdout: expected }
  })
}

test "a report shows each page's own title, and quotes a slip as it's written" with scenarios {
  expected = """
    Contradiction: Library catalog has 2 values for Runs on
      Runs on::Atlas
        Library_catalog.wiki:1: It runs on [[Runs On::WEB01]].
        Web01.wiki:1: (Web01 redirects to Atlas)
      Runs on::Zeus (inferred)
        Zeus.wiki:1: It hosts the [[Hosts::library Catalog]].
        Property/Runs_on.wiki:1: A server [[Inverse of::Hosts|hosts]] it.
      Only one is allowed
        Property/Runs_on.wiki:3: There's just [[Is single-valued::true|one]].

    6 facts (2 inferred), 1 contradiction, 0 warnings

    """
  files: List<File> = [
    runs_on_one_with_inverse,
    ("Atlas.wiki", "A server.\n"),
    ("Web01.wiki", "#REDIRECT [[ATLAS]]\n"),
    ("Zeus.wiki", "It hosts the [[Hosts::library Catalog]].\n"),
    ("Library_catalog.wiki", "It runs on [[Runs On::WEB01]].\n"),
  ]
  with_wiki(files, () => {
    expect run_command("check w") == CommandResult { exit_code: 1, stdout: expected }
  })
}

test "why forgives a slip in its own names, and in a chain's steps" with scenarios {
  expected = """
    == Moodle ==
      Located in::North Campus (inferred)
        Moodle.wiki:1: It runs on [[Runs on::ATLAS]].
        Atlas.wiki:1: It stands on the [[Located in::NORTH_CAMPUS]].
        Property/Located_in.wiki:1: A service is [[Follows from::Runs On > LOCATED IN|where its server is]].

    """
  files: List<File> = [
    runs_on_one_with_inverse,
    (
      "Property/Located_in.wiki",
      "A service is [[Follows from::Runs On > LOCATED IN|where its server is]].\n",
    ),
    ("North_Campus.wiki", "A campus.\n"),
    ("Moodle.wiki", "It runs on [[Runs on::ATLAS]].\n"),
    ("Atlas.wiki", "It stands on the [[Located in::NORTH_CAMPUS]].\n"),
  ]
  with_wiki(files, () => {
    expect run_command("why w MOODLE 'located IN' 'north campus'")
      == CommandResult { stdout: expected }
  })
}

test "boxes forgives a slip in its own names, in an inverse and in a property's redirect"
    with scenarios {
  expected = """
    == IT Desk ==
      Looks after  Moodle  inverse of Owned by

    == Property:Looks after ==
      Inverse of  Owned by  Property/Looks_after.wiki:1

    """
  files: List<File> = [
    ("Property/Owned_by.wiki", "A team.\n"),
    ("Property/Looks_after.wiki", "See [[Inverse of::Owned By]].\n"),
    ("Property/Run_by.wiki", "#REDIRECT [[Property:OWNED BY]]\n"),
    ("IT_Desk.wiki", "A team.\n"),
    ("Moodle.wiki", "It is run by the [[Run By::it desk]].\n"),
  ]
  with_wiki(files, () => {
    expect run_command("boxes w 'it desk' 'property:LOOKS AFTER'")
      == CommandResult { stdout: expected }
  })
}

test "a slip that fits different pages gets a warning, in a mark or a redirect" with scenarios {
  expected = """
    Warning: Portal.wiki:2: AIx means no page, since it fits several: AIX, Aix
    Warning: Unix.wiki:1: AIx means no page, since it fits several: AIX, Aix
    3 facts (0 inferred), 0 contradictions, 2 warnings

    """
  files: List<File> = [
    runs_on_one,
    ("AIX.wiki", "A system.\n"),
    ("Aix.wiki", "A town.\n"),
    ("Moodle.wiki", "It runs on [[Runs on::AIX]].\n"),
    ("Portal.wiki", "A service.\nIt runs on [[Runs on::AIx]].\n"),
    ("Unix.wiki", "#REDIRECT [[AIx]]\n"),
  ]
  with_wiki(files, () => {
    expect run_command("check w --strict") == CommandResult { exit_code: 1, stdout: expected }
  })
}
