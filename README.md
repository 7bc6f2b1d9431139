# wikifacts

Collects the facts that are marked in a wiki's sentences, infers what follows from them, and finds
pages that contradict one another. Build it with `stet build`, which writes tmp/main.

    tmp/main boxes example            # a fact box for each page, with ! beside disputed values
    tmp/main boxes example Moodle     # or just for the pages that you name
    tmp/main check example            # contradictions and warnings
    tmp/main why example web01 "Located in" "North Campus"    # the sentences behind a fact

`why` traces all of a page's facts if you leave out the property, and all of its values if you leave
out the value. `check` prints this for the wiki in example/:

    Contradiction: Library catalog has 2 values for Runs on
      Runs on::Atlas (inferred)
        Atlas.wiki:2: It stands in [[Located in::Room 101]], and hosts [[Hosts::Moodle]] and the [[Hosts::library catalog]].
        Property/Runs_on.wiki:2: The server's page can say so with [[Inverse of::Hosts]].
      Runs on::Zeus (inferred)
        Zeus.wiki:2: Since the summer it has hosted the [[Hosts::library catalog]].
        Property/Runs_on.wiki:2: The server's page can say so with [[Inverse of::Hosts]].
      Only one is allowed
        Property/Runs_on.wiki:1: A service runs on [[Is single-valued::true|just one]] server.

    21 facts (7 inferred), 1 contradiction, 0 warnings

The exit code is 1 if `check` finds a contradiction (or, with `--strict`, a warning), or if `why` finds
no such fact. It's 2 for a wrong command line, an unknown page or a wiki that can't be read in full.

## Writing the wiki
A wiki is a folder of UTF-8 files in MediaWiki's markup. `Room_101.wiki` is the page Room 101, and
`Property/Runs_on.wiki` or `Property:Runs on.wiki` is the page of the property Runs on. The ending
`.wiki` counts in any letter case. A hidden folder is read when a page of its name stands beside it, as
`.NET.wiki` does for `.NET/`. Other hidden folders, such as `.git/`, are passed over.

Mark a fact with `[[Runs on::Atlas]]` or `[[Runs on::Atlas|a label]]`. A page that starts with
`#REDIRECT [[Atlas]]` is another name for Atlas. A property's page can declare these:

| Mark | Meaning |
|-|-|
| `[[Inverse of::Hosts]]` | If A runs on B then B hosts A, and the other way round. A property may be its own inverse. |
| `[[Is transitive::true]]` | If A is in B and B is in C, then A is in C. |
| `[[Is single-valued::true]]` | Two different values on one page are a contradiction, whether stated or inferred. |
| `[[Has type::Number]]` | The type is Page (the default), Text, Number, Date or Boolean. `1,000` equals `1000.0`, `9 Jan 2027` equals `2027-01-09`, and `yes` equals `true`. |

Nothing is asserted in a `<!-- comment -->`, in `<nowiki>`, `<code>`, `<pre>`, `<syntaxhighlight>`,
`<source>`, `<math>` or `<includeonly>`, on an indented line, between backticks, in a fenced block, in
an `#ask`, `#show`, `#concept` or `#compound_query` query, or from `[[SMW::off]]` to `[[SMW::on]]`.
NOTES.md has the finer rules.

Inside `<code>` or on an indented line, a `<source>` without attributes is just text, as in
`cp <source> <dest>`. The limit is that if `</source>` follows before the next opening source tag, however
far down the page, it's taken for a tag, and hides all up to there with no warning.

## What's proved and what's tested
The proofs are about every run that finishes. That no input makes it panic or hang is only tested.
The terms that the claims use are defined beside them, or in src/proofs/.

**Reading a page** (src/prose.stet, switches.stet, links.stet and pages.stet). Proved:
- If a comment, one of the tags above, a query, an unindented fence or a pair of single backticks opens
  at the top of a page or just after prose, nothing in it is prose, up to the first thing that could
  close it. That leaves out a `<source>` on an indented line that may be a placeholder. It also leaves
  out backticks in which a comment, one of those tags, a query or a `#tag` block opens, unless they start
  with a `<` or `{`.
- Nothing on an indented line is prose, unless the line starts with `|`, `}` or a comment, or starts
  inside another example. Prose only stops at `<`, `{`, a backtick, or whitespace that starts a line.
- Of the prose that's left, just the switches are taken out, and what comes after a `[[SMW::off]]` until
  the next `[[SMW::on]]`. A switch in an example doesn't count. Their other spellings, and that no other
  link is taken for one, are only tested.
- No mark has its brackets or its `::` outside the prose. Every mark that's written properly in the
  prose, in one paragraph and with no link inside it, is found. Whatever else starts with `[[Name::`
  there is either found or noted as unclosed.
- A page passes on no more marks than were found, and has at least as many warnings as it drops marks.
  Those with code in their property's name are examples, and don't count.

Only tested: where an example ends, examples that nest or directly follow one another, that a placeholder
hides nothing, and the indented lines of templates and tables. Those are compared with a model, on
generated pages where they all overlap. Also only tested: cutting a mark's property, value, line and
sentence out of the text, recognizing `#REDIRECT`, `#tag` blocks, fences in lists, tags with a `<` in an
attribute, and the warnings for an example that's never closed, for a doubtful indent or backtick, and
for `#set` and `#subobject`.

**From the marks to the facts** (src/wiki.stet, and the modules that it joins). Proved:
- A redirect is the same value as its target, even in a chain or a loop. Every other page is only itself,
  so two such pages are never one value. A property's redirect to a page that's no property doesn't
  count. Given the list of redirects, even a loop ends only at a name that it leads to.
- A link to a section means the longest page whose name comes before one of its `#` signs, for names of
  up to 4,096 bytes. A `#` before a space doesn't count. That an underscore is a space is only tested.
- Each stated fact comes from a mark, with the redirects followed in its subject, its property and, if
  it's a page, its value. Each usable mark states a fact, and any other has a warning on its line.
- The types, inverses, chains and limits to one value are just those that the marks on property pages
  declare, with inverses and chains only between pages. Where declarations disagree, one of them counts,
  and that it's the first on the page is only tested. The only other limits are on `Has type`,
  `Is transitive` and `Is single-valued` themselves.
- The facts are just the stated ones and all that follows from them by those rules, each once.
- Each fact's subject is among the pages that get a box, and a box is given just its own page's facts.
- Every side of every disagreement is found, each value once, and nothing else is.
- The steps that are gathered to trace a fact include all that each step rests on.

Only tested: spelling titles and values, recognizing a declaration's name and reading its value, and
looking up a property's type. The claims above use that same code, so they don't vouch for it. Also only
tested: the value that's shown for a declaration, turning a trace's steps into sentences, the remaining
warnings, printing, and all of src/main.stet. Generated wikis are compared with a model, and the lines
that are cited for each of their facts and contradictions have to be enough to find it again.

**Reading the folder** (src/folder.stet). Proved: no two pages have one title, no text with a NUL byte is
read as a page, and if a page's file can't be read, no pages are returned. Only tested: which files are
pages, and that there's the whole verdict or none, whichever call to the disk fails.

Checked at run time: the program can only read the folder that it's given, and can write no file.

A wiki of 100,000 pages (170 MB) with 1.2 million facts takes about 2 seconds and 300 MB. All facts are
kept in memory, and a chain of n transitive links makes about n²/2 of them.
