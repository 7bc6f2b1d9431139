// What a page asserts, how it's quoted, and the warnings on its markup.
import server/scenarios { CommandResult, run_command }
import /src/main { with_wiki }
import ./samples { File, runs_on_one }

test "one page may have a #tag block, a listed fence, nested code, templates and a table"
    with scenarios {
  expected = """
    == Moodle ==
      Runs on  Atlas  Moodle.wiki:7, Moodle.wiki:13

    """
  files: List<File> = [
    runs_on_one,
    (
      "Moodle.wiki",
      "\{\{#tag:pre|[[Runs on::Hermes]]}}\n* ```\n  [[Runs on::Hermes]]\n  ```\n"
        + "<code>a <code>b</code> [[Runs on::Hermes]]</code>\n\{\{Infobox\n"
        + " | host = [[Runs on::Atlas]]\n}}\n \{\{Infobox\n | host = [[Runs on::Hermes]]\n }}\n"
        + "\{|\n | [[Runs on::<code>Atlas</code>]]\n|}\n",
    ),
  ]
  with_wiki(files, () => {
    expect run_command("boxes w Moodle") == CommandResult { stdout: expected }
  })
}

test "a placeholder in a command hides no fact" with scenarios {
  expected = """
    == A ==
      Runs on  Zeus  A.wiki:3

    == B ==
      Runs on  Atlas  B.wiki:3

    == C ==
      Runs on  Hera  C.wiki:4

    == D ==
      (no facts)

    """
  files: List<File> = [
    runs_on_one,
    (
      "A.wiki",
      "Copy it with\n cp <source> <dest>\nIt runs on [[Runs on::Zeus]].\n\n"
        + "<source lang=\"sh\">ls [[Runs on::Hermes]]</source>\n",
    ),
    (
      "B.wiki",
      "Run <code>cp <source> <dest> [[Runs on::Hermes]]</code> first.\n\n"
        + "It runs on [[Runs on::Atlas]].\n",
    ),
    ("C.wiki", " <source>\n[[Runs on::Hermes]]\n</source>\nIt runs on [[Runs on::Hera]].\n"),
    (
      "D.wiki",
      "Type `echo $\{HOST} [[Runs on::Zeus]]` or `cat <file> [[Runs on::Atlas]]` to try.\n",
    ),
  ]
  with_wiki(files, () => {
    expect run_command("boxes w A B C D") == CommandResult { stdout: expected }
    expect run_command("check w --strict").exit_code == 0
  })
}

test "nothing is asserted while the wiki's marks are switched off" with scenarios {
  boxes = """
    == A ==
      Runs on  Zeus  A.wiki:3

    == B ==
      Runs on  Hera  B.wiki:3

    == C ==
      Runs on  Atlas  C.wiki:1

    """
  report = """
    Warning: C.wiki:3: the rest of the page is ignored, since [[SMW::off]] is never closed
    4 facts (0 inferred), 0 contradictions, 1 warning

    """
  files: List<File> = [
    runs_on_one,
    ("A.wiki", "[[SMW::off]] [[Runs on::Hermes]] [[SMW::on]]\n\nIt runs on [[Runs on::Zeus]].\n"),
    (
      "B.wiki",
      "Write <nowiki>[[SMW::off]]</nowiki> to stop.\n\nIt runs on [[Runs on::Hera]].\n\n"
        + "\{\{#compound_query: [[Runs on::Zeus]];?Cores | [[Runs on::Atlas]] }}\n",
    ),
    (
      "C.wiki",
      "It runs on [[Runs on::Atlas]].\n\n[[SMW::off]]\n<!-- [[SMW::on]] -->\n"
        + "It ran on [[Runs on::Hermes]].\n",
    ),
  ]
  with_wiki(files, () => {
    expect run_command("boxes w A B C") == CommandResult { stdout: boxes }
    expect run_command("check w") == CommandResult { stdout: report }
  })
}

test "a quote keeps its sentence's not" with scenarios {
  expected = """
    == A ==
      Runs on::Ares
        A.wiki:1: Неверно, что в 2020 г. он работал на [[Runs on::Ares]].
      Runs on::Atlas
        A.wiki:3: It no longer runs <syntaxhighlight lang="sh" inline>httpd</syntaxhighlight> on [[Runs on::Atlas]].
      Runs on::Eos
        A.wiki:6: \{\{Warning}} It no longer runs on [[Runs on::Eos]].
      Runs on::Ra
        A.wiki:9: It is on [[Runs on::Ra]].
      Runs on::Zeus
        A.wiki:11: It is not, as Ö. Yilmaz says, on [[Runs on::Zeus]].

    """
  files: List<File> = [
    runs_on_one,
    (
      "A.wiki",
      "Это сервис. Неверно, что в 2020 г. он работал на [[Runs on::Ares]]. Его нет.\n\n"
        + "It no longer runs <syntaxhighlight lang=\"sh\" inline>httpd</syntaxhighlight> on [[Runs on::Atlas]].\n"
        + "\n\{\{Warning}} It no longer runs\non [[Runs on::Eos]]. Ask us.\n\n\{\{Stub}}\n"
        + "It is on [[Runs on::Ra]].\n\nIt is not, as Ö. Yilmaz says, on [[Runs on::Zeus]].\n\n"
        + "Never type <source inline>[[Runs on::Hermes]]</source> here.\n",
    ),
  ]
  with_wiki(files, () => {
    expect run_command("why w A") == CommandResult { stdout: expected }
  })
}

test "an indented line of HTML, #set and #subobject get warnings, and examples don't"
    with scenarios {
  page = """
    <table>
      <tr><td>[[Runs on::Zeus]]</td><td>[[Runs on::Hera]]</td></tr>
      <tr><td><nowiki>[[Runs on::Hermes]]</nowiki></td></tr>
    </table>

    Write it like this:
     It runs on [[Runs on::Hermes]].

    """
  calls = """
    \{\{#set: Runs on=Zeus}}

    \{\{#subobject: disk
    |Runs on=Hera}}

    <!-- \{\{#set: Runs on=Hermes}} -->
    Write <code>\{\{#set: Runs on=Hermes}}</code> there.
     \{\{#set: Runs on=Hermes}}

    """
  expected = """
    Warning: A.wiki:2: a mark is ignored, since its line is indented, which makes it code
    Warning: B.wiki:1: #set is ignored, since only marks in sentences are read
    Warning: B.wiki:3: #subobject is ignored, since only marks in sentences are read
    1 fact (0 inferred), 0 contradictions, 3 warnings

    """
  with_wiki([runs_on_one, ("A.wiki", page), ("B.wiki", calls)], () => {
    expect run_command("check w --strict") == CommandResult { exit_code: 1, stdout: expected }
  })
}

test "a fence that opens in the middle of a line gets a warning" with scenarios {
  expected = """
    Warning: Moodle.wiki:1: marks below may be misread, since a fence only opens at the start of a line
    3 facts (0 inferred), 0 contradictions, 1 warning

    """
  files: List<File> = [
    runs_on_one,
    (
      "Moodle.wiki",
      "To restart it, run: ```\nsystemctl restart moodle\n```\n"
        + "It runs on [[Runs on::Atlas]].\n\nTo stop it, run: ```\nsystemctl stop moodle\n```\n"
        + "It runs on [[Runs on::Zeus]].\n",
    ),
    (
      "Portal.wiki",
      "Type ```ls``` first, and then:\n```\nsystemctl restart portal\n```\n"
        + "It runs on [[Runs on::Zeus]].\n\nA fence starts with ``` in Markdown.\n",
    ),
  ]
  with_wiki(files, () => {
    expect run_command("check w --strict") == CommandResult { exit_code: 1, stdout: expected }
  })
}

test "backticks in Ukrainian words get a warning, and those beside Chinese don't" with scenarios {
  expected = """
    Warning: A.wiki:1: a mark may be misread, since a backtick on its line may not be meant for code
    Warning: B.wiki:1: a mark may be misread, since a backtick on its line may not be meant for code
    5 facts (0 inferred), 0 contradictions, 2 warnings

    """
  files: List<File> = [
    runs_on_one,
    (
      "A.wiki",
      "Сайт комп`ютерного класу працює на [[Runs on::Atlas]] і з`єднаний з мережею.\n"
        + "Він працює на [[Runs on::Zeus]].\n",
    ),
    ("B.wiki", "Для комп`ютера пишіть `[[Runs on::Hermes]]` обов`язково.\n"),
    ("C.wiki", "用`ls`查看[[Runs on::Atlas]]。\n"),
    ("D.wiki", "Введіть «`ls`» на [[Runs on::Atlas]].\n"),
  ]
  with_wiki(files, () => {
    expect run_command("check w --strict") == CommandResult { exit_code: 1, stdout: expected }
  })
}

test "warnings on one line keep their order, and an unclosed switch comes before a comment"
    with scenarios {
  expected = """
    Warning: Moodle.wiki:1: a mark is ignored, since it isn't closed before the next link or the paragraph's end
    Warning: Moodle.wiki:1: #set is ignored, since only marks in sentences are read
    Warning: Moodle.wiki:1: a mark may be misread, since a backtick on its line may not be meant for code
    Warning: Moodle.wiki:1: marks below may be misread, since a fence only opens at the start of a line
    Warning: Moodle.wiki:1: AIx means no page, since it fits several: AIX, Aix
    Warning: Moodle.wiki:3: the rest of the page is ignored, since [[SMW::off]] is never closed
    Warning: Moodle.wiki:3: the rest of the page is ignored, since <!-- is never closed
    Warning: Web01.wiki:1: the redirect is ignored, since it isn't #REDIRECT [[Name]] at the top of its page
    2 facts (0 inferred), 0 contradictions, 8 warnings

    """
  files: List<File> = [
    runs_on_one,
    ("AIX.wiki", "A system.\n"),
    ("Aix.wiki", "A town.\n"),
    (
      "Moodle.wiki",
      "It`s new, that`s all: [[Runs on::AIx#Top]] \{\{#set: Cores=8}} ``` [[Runs on::Zeus\n"
        + "\n[[SMW::off]] <!--\n",
    ),
    ("Web01.wiki", " #REDIRECT Atlas\n"),
  ]
  with_wiki(files, () => {
    expect run_command("check w") == CommandResult { stdout: expected }
  })
}
