# wikifacts

Collects the facts that are marked in a wiki's sentences, infers what follows from them, and finds
pages that contradict one another. Build it with `stet build`, which writes tmp/main.

    tmp/main boxes example            # a fact box for each page, with ! beside disputed values
    tmp/main boxes example Moodle     # or just for the pages that you name
    tmp/main check example            # contradictions and warnings
    tmp/main why example web01 "Located in" "North Campus"    # the sentences behind a fact

`why` traces all of a page's facts if you leave out the property, and all of its values if you leave
out the value. `check` prints this for the wiki in example/:

    Contradiction: Library catalog has 2 values for Runs on
      Runs on::Atlas (inferred)
        Atlas.wiki:2: It stands in [[Located in::Room 101]], and hosts [[Hosts::Moodle]] and the [[Hosts::library catalog]].
        Property/Runs_on.wiki:2: The server's page can say so with [[Inverse of::Hosts]].
      Runs on::Zeus (inferred)
        Zeus.wiki:2: Since the summer it has hosted the [[Hosts::library catalog]].
        Property/Runs_on.wiki:2: The server's page can say so with [[Inverse of::Hosts]].
      Only one is allowed
        Property/Runs_on.wiki:1: A service runs on [[Is single-valued::true|just one]] server.

    21 facts (7 inferred), 1 contradiction, 0 warnings

The exit code is 1 if `check` finds a contradiction (or, with `--strict`, a warning), or if `why` finds
no such fact. It's 2 for a wrong command line, an unknown page or a wiki that can't be read in full.

## Writing the wiki
A wiki is a folder of UTF-8 files in MediaWiki's markup. `Room_101.wiki` is the page Room 101, and
`Property/Runs_on.wiki` or `Property:Runs on.wiki` is the page of the property Runs on.

Mark a fact with `[[Runs on::Atlas]]` or `[[Runs on::Atlas|a label]]`. A page that starts with
`#REDIRECT [[Atlas]]` is another name for Atlas. A property's page can declare these:

| Mark | Meaning |
|-|-|
| `[[Inverse of::Hosts]]` | If A runs on B then B hosts A, and the other way round. A property may be its own inverse. |
| `[[Is transitive::true]]` | If A is in B and B is in C, then A is in C. |
| `[[Is single-valued::true]]` | Two different values on one page are a contradiction, whether stated or inferred. |
| `[[Has type::Number]]` | The type is Page (the default), Text, Number, Date or Boolean. `1,000` equals `1000.0`, `9 Jan 2027` equals `2027-01-09`, and `yes` equals `true`. |

Nothing is asserted in a `<!-- comment -->`, in `<nowiki>`, `<code>`, `<pre>`, `<syntaxhighlight>`,
`<source>`, `<math>` or `<includeonly>`, on an indented line, between backticks, in a fenced block, or
in an `#ask`, `#show` or `#concept` query. NOTES.md has the finer rules.

## What's proved and what's tested
Proved, for every input:
- Inference keeps every stated fact, and each fact that it adds follows from earlier ones by an
  inverse or a chain in the rules that it's given (src/inference.stet).
- The steps that are gathered to trace a fact include all that each step rests on (the same file).
- Given the facts and the single-valued properties, every side of every disagreement is found, and
  nothing else is (src/contradictions.stet).
- A redirect that's followed stands for the same value as its target, even in a chain or a loop, and
  following redirects changes no other name (src/redirects.stet).
- No mark has its brackets or its `::` in text that was classed as code or a comment (src/links.stet).

Only tested:
- That inference finds all that follows. It's compared with slow models on generated wikis, which
  also test that the lines cited for a fact are enough to derive it again.
- Classing text as code or a comment, finding every mark, redirect and sentence, spelling titles and
  values, dropping a link's section, reading declarations, joining the proved steps together, and
  printing the results.

Checked at run time: the program can only read the folder that it's given, and can write no file.

A wiki of 100,000 pages (170 MB) with 1.2 million facts takes about 2 seconds and 300 MB. All facts are
kept in memory, and a chain of n transitive links makes about n²/2 of them.
