// How redirects are written, and those that mend their own capitals.
import server/scenarios { CommandResult, run_command, write_file }
import /src/main { refusal, with_wiki }
import ./samples { File, located_in_one_with_inverse, runs_on_one }

test "spaces or tabs before a redirect don't matter" with scenarios {
  expected = """
    2 facts (0 inferred), 0 contradictions, 0 warnings

    """
  files: List<File> = [
    runs_on_one,
    (
      "Moodle.wiki",
      "It runs on [[Runs on::Web01]]. That is [[Runs on::Web02]], or [[Runs on::Atlas]].\n",
    ),
    ("Atlas.wiki", "A server.\n"),
    ("Web01.wiki", " #REDIRECT [[Atlas]]\n"),
    ("Web02.wiki", "\n\t#redirect [[Atlas]] [[Runs on::Zeus]]\n"),
    ("Guide.wiki", "To give a page another name, write:\n #REDIRECT [[Atlas]]\n"),
  ]
  with_wiki(files, () => {
    expect run_command("check w --strict") == CommandResult { stdout: expected }
  })
}

test "a mistyped redirect gets a warning" with scenarios {
  expected = """
    Warning: Web01.wiki:1: the redirect is ignored, since it isn't #REDIRECT [[Name]] at the top of its page
    Warning: Web02.wiki:1: the redirect is ignored, since it isn't #REDIRECT [[Name]] at the top of its page
    Warning: Web03.wiki:2: the redirect is ignored, since it isn't #REDIRECT [[Name]] at the top of its page
    Warning: Web04.wiki:1: the redirect is ignored, since "" can't be a page's name
    1 fact (0 inferred), 0 contradictions, 4 warnings

    """
  files: List<File> = [
    runs_on_one,
    ("Atlas.wiki", "A server.\n"),
    (
      "Guide.wiki",
      "#Stop the service.\n#Redirect the traffic to [[Atlas]].\n\n<pre>\n"
        + "#REDIRECT [[Atlas]]\n</pre>\n",
    ),
    ("Web01.wiki", "#REDIRECT Atlas\n"),
    ("Web02.wiki", "#REDIRECT [[Atlas\n"),
    ("Web03.wiki", "__NOTOC__\n#REDIRECT [[Atlas]]\n"),
    ("Web04.wiki", "#REDIRECT [[]]\n"),
  ]
  with_wiki(files, () => {
    expect run_command("check w --strict") == CommandResult { exit_code: 1, stdout: expected }
  })
}

test "a redirect that mends capitals gives one value, in its new spelling" with scenarios {
  expected = """
    == Atlas ==
      Located in  Old Hall  Atlas.wiki:1, Atlas.wiki:2, Atlas.wiki:3

    == Old Hall ==
      (no page yet)
      (also called Old hall)
      Holds  Atlas  inverse of Located in

    """
  files: List<File> = [
    runs_on_one,
    located_in_one_with_inverse,
    ("Old_hall.wiki", "#REDIRECT [[Old Hall]]\n"),
    (
      "Atlas.wiki",
      "It is in [[Located in::Old Hall]].\nSome say [[Located in::Old hall]].\n"
        + "The door says [[Located in::OLD HALL]].\n",
    ),
  ]
  with_wiki(files, () => {
    expect run_command("boxes w Atlas 'Old hall'") == CommandResult { stdout: expected }
  })
}

test "a redirect that mends capitals is no loop, but one to its exact title is" with scenarios {
  expected = """
    Warning: Zeus.wiki:1: the redirects from Zeus go round in a loop, so that name stands for them all
    5 facts (1 inferred), 0 contradictions, 1 warning

    """
  files: List<File> = [
    runs_on_one,
    located_in_one_with_inverse,
    ("Old_hall.wiki", "#REDIRECT [[Old Hall]]\n"),
    (
      "Atlas.wiki",
      "It is in [[Located in::Old Hall]].\nSome say [[Located in::Old hall]].\n"
        + "The door says [[Located in::OLD HALL]].\n",
    ),
    ("Zeus.wiki", "#REDIRECT [[Zeus]]\n"),
  ]
  with_wiki(files, () => {
    expect run_command("check w --strict") == CommandResult { exit_code: 1, stdout: expected }
  })
}

test "a mending redirect is cited for each name that needs it, but not for its target"
    with scenarios {
  expected = """
    == Atlas ==
      Runs on::Old Hall
        Atlas.wiki:1: It is in [[Runs on::@]].

    """
  with_wiki([runs_on_one, ("Old_hall.wiki", "#REDIRECT [[Old Hall]]\n")], () => {
    redirect = "    Old_hall.wiki:1: (Old hall redirects to Old Hall)\n"
    for name in ["Old Hall", "Old Hall#Door", "Old hall", "OLD HALL"] {
      write_file("w/Atlas.wiki", "It is in [[Runs on::{name}]].\n")
      stdout = expected.replace("@", name) + if name == "Old Hall" { "" } else { redirect }
      expect run_command("why w Atlas") == CommandResult { stdout }
    }
  })
}

test "a redirect to other capitals is cited just where it's needed, with or without a page"
    with scenarios {
  expected = """
    == Atlas ==
      In::Old Hall
        Atlas.wiki:1: It is in [[In::Old Hall]].
      Near::Old Hall
        Atlas.wiki:2: It is by [[Near::Old Hall#Door]].
        Old_hall.wiki:1: (Old hall redirects to Old Hall)
      Owner::IT Desk
        Atlas.wiki:3: Ask the [[Owner::IT DESK]].
      Support::IT Desk
        Atlas.wiki:4: Or ring the [[Support::IT desk]].
        IT_desk.wiki:1: (IT desk redirects to IT Desk)

    """
  files: List<File> = [
    ("Old_hall.wiki", "#REDIRECT [[Old Hall]]\n"),
    ("IT_Desk.wiki", "A team.\n"),
    ("IT_desk.wiki", "#REDIRECT [[IT Desk]]\n"),
    (
      "Atlas.wiki",
      "It is in [[In::Old Hall]].\nIt is by [[Near::Old Hall#Door]].\n"
        + "Ask the [[Owner::IT DESK]].\nOr ring the [[Support::IT desk]].\n",
    ),
  ]
  with_wiki(files, () => {
    expect run_command("why w Atlas") == CommandResult { stdout: expected }
  })
}

test "boxes and why accept either name of a mending redirect, even with no facts" with scenarios {
  expected = """
    == Old Hall ==
      (no page yet)
      (also called Old hall)
      (no facts)

    """
  files: List<File> = [
    ("Old_hall.wiki", "#REDIRECT [[Old Hall]]\n"),
    ("Web01.wiki", "#REDIRECT [[Atlas]]\n"),
  ]
  with_wiki(files, () => {
    for name in ["Old hall", "Old Hall", "OLD HALL"] {
      expect run_command("boxes w '{name}'") == CommandResult { stdout: expected }
      expect run_command("why w '{name}'")
        == CommandResult { exit_code: 1, stderr: "wikifacts: Old Hall has no such fact\n" }
    }

    expect run_command("boxes w") == CommandResult {}
    expect run_command("boxes w Web01") == refusal("the wiki has no page called Web01")
  })
}
