// Chains, nested values, and the declarations that don't count.
import server/scenarios { CommandResult, run_command }
import /src/main { with_wiki }
import ./samples { File, located_in_nested, located_in_nested_with_chain, runs_on_with_inverse }

test "a chain uses inferred facts and redirects, and feeds an inverse" with scenarios {
  expected = """
    == Moodle ==
      Housed in  Room 101  from Runs on > Located in
      Housed in  Turing    from Runs on > Located in
      Runs on    Atlas     inverse of Hosts

    == Mail ==
      Housed in  Room 101  from Runs on > Located in
      Housed in  Turing    from Runs on > Located in
      Runs on    Atlas     Mail.wiki:1

    == Room 101 ==
      Houses      Mail    inverse of Housed in
      Houses      Moodle  inverse of Housed in
      Located in  Turing  Room_101.wiki:1

    == Property:Housed in ==
      Follows from  Runs on > Located in  Property/Housed_in.wiki:1
      Inverse of    Houses                Property/Housed_in.wiki:1

    """
  files: List<File> = [
    runs_on_with_inverse,
    ("Property/Located_in.wiki", "It [[Is transitive::true|chains]].\n"),
    ("Property/In.wiki", "#REDIRECT [[Property:Located in]]\n"),
    (
      "Property/Housed_in.wiki",
      "See [[Follows from::runs_on>Property:In]] and [[Inverse of::Houses]].\n",
    ),
    ("Atlas.wiki", "It hosts [[Hosts::Moodle]] in [[Located in::Room 101]].\n"),
    ("Web01.wiki", "#REDIRECT [[Atlas]]\n"),
    ("Moodle.wiki", "A service.\n"),
    ("Mail.wiki", "It runs on [[Runs on::web01]].\n"),
    ("Room_101.wiki", "It is in [[Located in::Turing]].\n"),
  ]
  with_wiki(files, () => {
    expect run_command("boxes w Moodle Mail Room_101 Property:Housed_in")
      == CommandResult { stdout: expected }
  })
}

test "a chain may end in a value that isn't a page, and contradict a stated one" with scenarios {
  expected = """
    == Moodle ==
      Call        ext 42      from Runs on > Owned by > Phone
    ! Cover ends  2027-01-09  from Runs on > Warranty ends
    ! Cover ends  2028-01-09  Moodle.wiki:1
      Runs on     Atlas       Moodle.wiki:1

    == Mail ==
      Call        ext 42      from Runs on > Owned by > Phone
      Cover ends  2027-01-09  Mail.wiki:1
      Runs on     Atlas       Mail.wiki:1

    """
  files: List<File> = [
    runs_on_with_inverse,
    ("Property/Owned_by.wiki", "A team.\n"),
    ("Property/Phone.wiki", "Some [[Has type::Text]].\n"),
    ("Property/Warranty_ends.wiki", "A [[Has type::Date]].\n"),
    (
      "Property/Call.wiki",
      "Some [[Has type::Text]], from [[Follows from::Runs on > Owned by > Phone]].\n",
    ),
    (
      "Property/Cover_ends.wiki",
      "[[Is single-valued::true|One]] [[Has type::Date]], from [[follows-from::Runs on > Warranty ends]].\n",
    ),
    (
      "Atlas.wiki",
      "It belongs to [[Owned by::Ops]], and is covered until [[Warranty ends::9 Jan 2027]].\n",
    ),
    ("Ops.wiki", "Ring [[Phone::ext 42]].\n"),
    ("Moodle.wiki", "It runs on [[Runs on::Atlas]] until [[Cover ends::2028-01-09]].\n"),
    ("Mail.wiki", "It runs on [[Runs on::Atlas]] until [[Cover ends::January 9, 2027]].\n"),
  ]
  with_wiki(files, () => {
    expect run_command("boxes w Moodle Mail") == CommandResult { stdout: expected }
  })
}

test "why follows the derivation with the fewest stated facts" with scenarios {
  expected = """
    == Moodle ==
      Depends on::Atlas (inferred)
        Moodle.wiki:1: It uses [[Uses::LDAP]].
        LDAP.wiki:3: It runs on [[Runs on::web01]].
        Property/Depends_on.wiki:1: It [[Is transitive::true|chains]] over [[Follows from::Runs on]] and [[Follows from::Uses]].
        Web01.wiki:1: (Web01 redirects to Atlas)

    """
  files: List<File> = [
    runs_on_with_inverse,
    ("Property/Uses.wiki", "A service.\n"),
    (
      "Property/Depends_on.wiki",
      "It [[Is transitive::true|chains]] over [[Follows from::Runs on]] and [[Follows from::Uses]].\n",
    ),
    ("Moodle.wiki", "It uses [[Uses::LDAP]].\n"),
    ("LDAP.wiki", "It uses [[Uses::DNS]].\n\nIt runs on [[Runs on::web01]].\n"),
    ("DNS.wiki", "It runs on [[Runs on::Atlas]].\n"),
    ("Atlas.wiki", "A server.\n"),
    ("Web01.wiki", "#REDIRECT [[Atlas]]\n"),
  ]
  with_wiki(files, () => {
    expect run_command("why w Moodle Depends_on Atlas") == CommandResult { stdout: expected }
  })
}

test "places that lie one inside another contradict nothing" with scenarios {
  expected = """
    20 facts (9 inferred), 0 contradictions, 0 warnings

    """
  files: List<File> = [
    runs_on_with_inverse,
    located_in_nested_with_chain,
    ("Moodle.wiki", "It runs on [[Runs on::VM 7]] on [[Located in::North Campus]].\n"),
    ("VM_7.wiki", "It runs on [[Runs on::Atlas]].\n"),
    ("Atlas.wiki", "It is in [[Located in::Room 101]] of [[Located in::Turing]].\n"),
    ("Room_101.wiki", "It is in [[Located in::Turing]].\n"),
    ("Turing.wiki", "It is on [[Located in::North Campus]].\n"),
  ]
  with_wiki(files, () => {
    expect run_command("check w --strict") == CommandResult { stdout: expected }
  })
}

test "a service that isn't where its server is gets reported" with scenarios {
  expected = """
    Contradiction: Moodle has 2 values for Located in
      Located in::Room 101 (inferred)
        Atlas.wiki:1: It hosts [[Hosts::Moodle]].
        Atlas.wiki:3: It stands in [[Located in::Room 101]].
        Property/Located_in.wiki:5: A service is [[Follows from::Runs on > Located in|where its server is]].
        Property/Runs_on.wiki:1: A server [[Inverse of::Hosts|hosts]] it.
      Located in::Room 202
        Moodle.wiki:1: It is kept in [[Located in::Room 202]].
      Values must be nested
        Property/Located_in.wiki:3: Places are [[Is nested::true|nested]].

    17 facts (6 inferred), 1 contradiction, 0 warnings

    """
  files: List<File> = [
    runs_on_with_inverse,
    located_in_nested_with_chain,
    ("Atlas.wiki", "It hosts [[Hosts::Moodle]].\n\nIt stands in [[Located in::Room 101]].\n"),
    ("Moodle.wiki", "It is kept in [[Located in::Room 202]].\n"),
    ("Mail.wiki", "It runs on [[Runs on::Atlas]] in [[Located in::Turing]].\n"),
    ("Room_101.wiki", "It is in [[Located in::Turing]].\n"),
    ("Room_202.wiki", "It is in [[Located in::Turing]].\n"),
  ]
  with_wiki(files, () => {
    expect run_command("check w") == CommandResult { exit_code: 1, stdout: expected }
  })
}

test "only a page's nearest values are flagged" with scenarios {
  expected = """
    == Atlas ==
    ! Located in  Room 101  Atlas.wiki:1
    ! Located in  Room 202  Atlas.wiki:3
      Located in  Turing    Atlas.wiki:1

    == Zeus ==
      Located in  Lovelace  through Room 5
      Located in  Room 5    Zeus.wiki:1
      Located in  Turing    through Room 5

    == Room 5 ==
    ! Located in  Lovelace  Room_5.wiki:3
    ! Located in  Turing    Room_5.wiki:1

    """
  files: List<File> = [
    located_in_nested,
    (
      "Atlas.wiki",
      "It is in [[Located in::Room 101]] of [[Located in::Turing]].\n\n"
        + "Go to [[Located in::Room 202]].\n",
    ),
    ("Room_101.wiki", "It is in [[Located in::Turing]].\n"),
    ("Zeus.wiki", "It is in [[Located in::Room 5]].\n"),
    ("Room_5.wiki", "It is in [[Located in::Turing]].\n\nIt is in [[Located in::Lovelace]].\n"),
  ]
  with_wiki(files, () => {
    expect run_command("boxes w Atlas Zeus Room_5") == CommandResult { stdout: expected }
  })
}

test "a page that's inside itself is reported, but not what's in it" with scenarios {
  expected = """
    Contradiction: Campus is inside itself by Located in
      Located in::Campus (inferred)
        Campus.wiki:1: It is in [[Located in::Hall]].
        Hall.wiki:1: It is on [[Located in::Campus]].
        Property/Located_in.wiki:1: It [[Is transitive::true|chains]].
      Values must be nested
        Property/Located_in.wiki:3: Places are [[Is nested::true|nested]].

    Contradiction: Hall is inside itself by Located in
      Located in::Hall (inferred)
        Hall.wiki:1: It is on [[Located in::Campus]].
        Campus.wiki:1: It is in [[Located in::Hall]].
        Property/Located_in.wiki:1: It [[Is transitive::true|chains]].
      Values must be nested
        Property/Located_in.wiki:3: Places are [[Is nested::true|nested]].

    8 facts (3 inferred), 2 contradictions, 0 warnings

    """
  files: List<File> = [
    located_in_nested,
    ("Campus.wiki", "It is in [[Located in::Hall]].\n"),
    ("Hall.wiki", "It is on [[Located in::Campus]].\n"),
    ("Room.wiki", "It is in [[Located in::Hall]].\n"),
  ]
  with_wiki(files, () => {
    expect run_command("check w") == CommandResult { exit_code: 1, stdout: expected }
  })
}

test "a chain or a nesting that can't be used gets a warning" with scenarios {
  expected = """
    Warning: Moodle.wiki:1: a declaration is ignored, since Follows from belongs on a property's page
    Warning: Property/Near.wiki:1: a declaration is ignored, since Follows from can't be "Runs on >"
    Warning: Property/Near.wiki:2: a declaration is ignored, since Follows from can't be "Runs on > Has type"
    Warning: Property/Near.wiki:3: a declaration is ignored, since the types along Cores > Runs on don't fit
    Warning: Property/Near.wiki:4: a declaration is ignored, since the types along Runs on > Cores don't fit
    Warning: Property/Near.wiki:5: Property:Run on has no page, so it's misspelled or nothing is declared of it
    Warning: Property/Near.wiki:6: a declaration is ignored, since only a transitive property that isn't single-valued can be nested
    Warning: Property/Part_of.wiki:1: a declaration is ignored, since only a transitive property that isn't single-valued can be nested
    10 facts (0 inferred), 0 contradictions, 8 warnings

    """
  files: List<File> = [
    ("Property/Runs_on.wiki", "A server.\n"),
    ("Property/Cores.wiki", "A [[Has type::Number]].\n"),
    ("Moodle.wiki", "It runs on [[Runs on::Atlas]], [[Follows from::Runs on]].\n"),
    ("Atlas.wiki", "It has [[Cores::8]] cores.\n"),
    (
      "Property/Near.wiki",
      "[[Follows from::Runs on >]]\n[[Follows from::Runs on > Has type]]\n"
        + "[[Follows from::Cores > Runs on]]\n[[Follows from::Runs on > Cores]]\n"
        + "[[Follows from::Run on > Run on]]\n[[Is nested::true]]\n"
        + "<!-- [[Follows from::Runs on]] -->\n",
    ),
    (
      "Property/Part_of.wiki",
      "[[Is transitive::true]] [[Is single-valued::true]] [[Is nested::true]]\n",
    ),
  ]
  with_wiki(files, () => {
    expect run_command("check w --strict") == CommandResult { exit_code: 1, stdout: expected }
  })
}

test "of declarations that disagree the first counts, and both are reported" with scenarios {
  expected = """
    Contradiction: Property:In has 2 values for Is nested
      Is nested::false
        Property/In.wiki:2: Places are [[Is nested::false|not nested]].
      Is nested::true
        Property/In.wiki:3: Places are [[Is nested::true|nested]].

    Contradiction: Property:Near has 2 values for Is transitive
      Is transitive::false
        Property/Near.wiki:1: It [[Is transitive::no|stops]].
      Is transitive::true
        Property/Near.wiki:2: It [[Is transitive::yes|chains]].

    9 facts (0 inferred), 2 contradictions, 0 warnings

    """
  files: List<File> = [
    (
      "Property/In.wiki",
      "It [[Is transitive::true|chains]].\nPlaces are [[Is nested::false|not nested]].\n"
        + "Places are [[Is nested::true|nested]].\n",
    ),
    ("Property/Near.wiki", "It [[Is transitive::no|stops]].\nIt [[Is transitive::yes|chains]].\n"),
    ("Atlas.wiki", "It is in [[In::Room 1]] and [[In::Room 2]], by [[Near::Zeus]].\n"),
    ("Zeus.wiki", "It is by [[Near::Hera]].\n"),
  ]
  with_wiki(files, () => {
    expect run_command("check w") == CommandResult { exit_code: 1, stdout: expected }
  })
}
