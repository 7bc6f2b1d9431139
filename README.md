# wikifacts

wikifacts is a command for people who keep a wiki whose sentences mark facts, such as which server a service runs
on. It collects those facts, infers what follows from them, and finds the pages that contradict one another. It can
show the sentences behind every fact.

## Checking a wiki
Run these commands in this folder. They build the program, write a wiki of three pages, and check it. Each
`[[Property::Value]]` marks a fact about the page that it's on.

    stet build
    mkdir -p tmp/wiki/Property
    echo 'Our learning platform runs on [[Runs on::Atlas]].' > tmp/wiki/Moodle.wiki
    echo 'Since the summer it has hosted [[Hosts::Moodle]].' > tmp/wiki/Zeus.wiki
    echo 'A service runs on [[Is single-valued::true|just one]] server.' > tmp/wiki/Property/Runs_on.wiki
    echo 'That server [[Inverse of::Hosts|hosts]] it.' >> tmp/wiki/Property/Runs_on.wiki
    tmp/main check tmp/wiki

Zeus hosts Moodle, so Moodle runs on Zeus. But its own page says Atlas, and so the last command prints this:

    Contradiction: Moodle has 2 values for Runs on
      Runs on::Atlas
        Moodle.wiki:1: Our learning platform runs on [[Runs on::Atlas]].
      Runs on::Zeus (inferred)
        Zeus.wiki:1: Since the summer it has hosted [[Hosts::Moodle]].
        Property/Runs_on.wiki:2: That server [[Inverse of::Hosts|hosts]] it.
      Only one is allowed
        Property/Runs_on.wiki:1: A service runs on [[Is single-valued::true|just one]] server.

    6 facts (2 inferred), 1 contradiction, 0 warnings

There are three commands, which you can try on the larger wiki in example/:

    tmp/main check example
    tmp/main boxes example Moodle
    tmp/main why example web01 "Located in" "North Campus"

- `check` reports the contradictions, and warns of what it couldn't use as it's written.
- `boxes` prints a fact box for each page that you name, or for every page if you name none. A `!` stands beside
  each disputed value.
- `why` prints the sentences behind a fact. It traces all of a property's values if you leave out the value, and all
  of the page's facts if you leave out the property too.

The exit code is 1 if `check` finds a contradiction (or, with `--strict`, a warning), or if `why` finds
no such fact. It's 2 for a wrong command line, an unknown page or a wiki that can't be read in full.

## Writing the wiki
A wiki is a folder of UTF-8 files in MediaWiki's markup. `Room_101.wiki` is the page Room 101, and
`Property/Runs_on.wiki` or `Property:Runs on.wiki` is the page of the property Runs on. The ending
`.wiki` counts in any letter case. A hidden folder is read when a page of its name stands beside it, as
`.NET.wiki` does for `.NET/`. Other hidden folders, such as `.git/`, are passed over.

Mark a fact with `[[Runs on::Atlas]]` or `[[Runs on::Atlas|a label]]`. A page that starts with
`#REDIRECT [[Atlas]]` is another name for Atlas, even if that's indented. Any other line of prose that starts with
`#REDIRECT`, in capitals, gets a warning. A property's page can make these declarations:

| Mark | Meaning |
|-|-|
| `[[Inverse of::Hosts]]` | If A runs on B then B hosts A, and the other way round. A property may be its own inverse. |
| `[[Is transitive::true]]` | If A is in B and B is in C, then A is in C. |
| `[[Follows from::Runs on > Located in]]` | If A runs on B and B is located in C, then A has the value C for this property. |
| `[[Is nested::true]]` | A page's values must lie one inside another, like a room, its building and its campus. |
| `[[Is single-valued::true]]` | Two different values on one page are a contradiction, whether stated or inferred. |
| `[[Has type::Number]]` | The type is Page (the default), Text, Number, Date or Boolean. `1,000` equals `1000.0`, `9 Jan 2027` equals `2027-01-09`, and `yes` equals `true`. |

Apart from `Inverse of` and `Follows from`, two declarations of one kind that disagree are a contradiction, and the
first counts until that's mended.

`Follows from` lists a chain of one or more steps, which use stated and inferred facts alike. A property may have
several chains, and be a step in its own. Every step but the last must hold pages, and the last must
have the declaring property's type. In a box, such a fact is shown as `from Runs on > Located in`.

`Is nested` needs a property that's transitive and isn't single-valued. B is inside C when B has C as a value,
and a page's nearest values are those that none of its other values is inside. Two or more are a
contradiction, so a room in two buildings is reported, but its servers aren't. So is a page that's inside
itself.

Nothing is asserted in a `<!-- comment -->`, in `<nowiki>`, `<code>`, `<pre>`, `<syntaxhighlight>`,
`<source>`, `<math>` or `<includeonly>`, on an indented line, between backticks, in a fenced block, in
an `#ask`, `#show`, `#concept` or `#compound_query` query, or from `[[SMW::off]]` to `[[SMW::on]]`.
NOTES.md has the finer rules.

A fence only opens at the start of a line. If three backticks end a sentence, the ones that were meant to close
them open a fence instead, and hide the prose below. So that sentence gets a warning if there's a mark further on.

Backticks are also typed for apostrophes, so a line with a mark gets a warning if a pair on it touches a word. That
means a digit from 0 to 9, or a letter of any alphabet that has capitals.

Inside `<code>` or on an indented line, a `<source>` without attributes is just text, as in `cp <source> <dest>`.

## How names are matched
Underscores, runs of spaces and the first letter's case never matter in a name. Beyond that, a name that
differs from a page's title only in its capitals means that page, so `[[Located In::north campus]]` is
Located in, North Campus. That goes for a mark's property, a value that's a page, the properties in
`Inverse of` and `Follows from`, a redirect's target, the part before a section's `#`, and the names that you
give to `boxes` and `why`.

- Letters are compared one for one, in any alphabet. `ÉCOLE` is École, but `Ecole` isn't, and `STRASSE` isn't
  Straße.
- The page may be a redirect, which is followed and cited as usual. Boxes and reports show the page's own
  title, and quote each sentence as it's written. The slip gets no warning and no line in a trace.
- A name that matches no page keeps its case, so `Old hall` and `Old Hall` are two values until one has a
  page. Text values keep their case too.
- A redirect can mend capitals before the page exists. If Old hall redirects to Old Hall, they're one value, which
  is shown as Old Hall. A mark that says Old Hall follows no redirect.
- An exact title wins, so AIX and Aix can be two pages. A slip that fits both, such as `AIx`, then matches no
  page, unless redirects make the two one value. Each mark or redirect that has such a slip gets a warning.

`Atlas#Disks` is a section, and means Atlas if that page exists. Otherwise, as in `Rack #1` or `C#`, the # is part of
the name. With several, the longest page counts, even if it takes a slip, so `RACK #1#Power` means Rack #1. A # before
a space or an underscore never starts a section, so `C# 10` isn't C.

## Limits
### A mark can be lost with no warning
- Three backticks at the end of an indented line can hide the prose below, since those that were meant to close them
  open a fence.
- So can a comment or a tag that opens on an indented line, as in ` grep '<!--' config.xml`. It runs on to the next
  closer, however far down the page that is.
- So can a mistyped closer. After `<nowiki>ls<nowiki>`, the marks are lost up to the page's next `</nowiki>`.
- The `<source>` in `cp <source> <dest>` is taken for a tag if `</source>` follows before the next opening source
  tag. It then hides all up to there.
- Backticks may touch a script that has no capitals, since Chinese puts no spaces around code. There, a pair that's
  typed by mistake can hide a mark.
- A mark on a list item's indented second line is code.
- `[[P:=V]]`, which is Semantic MediaWiki's older spelling, is no mark.

### An example can assert a fact
- Marks count in `<samp>`, `<tt>`, `<kbd>`, a `~~~` fence, and a fence that opens in the middle of a sentence.
- Backticks pair only within a line, so a mark counts if the code around it is wrapped onto a second line.
- A stray backtick can pair with one inside a later comment, tag or query on its line, if that markup comes directly
  after it, or isn't closed before another of its kind opens. The marks in there can then count, not always with a
  warning.
- Templates aren't expanded. Both branches of an `#if` count, so they can contradict each other.

### A name or a value may not be the one that you meant
- A value ends at its first `|` or `]]` outside code, so `[[Command::ls | wc]]` has the value `ls`.
- With a page Rack, `Rack#1` and `Rack#2` are its sections, and so they're one value.
- Capitals are paired by Unicode's default, so I goes with i, and not with Turkish ı. `KADIKÖY` isn't Kadıköy, and
  `BİLGİ` isn't Bilgi.
- A file's name that isn't UTF-8 gives a garbled title.
- A redirect from a built-in property, such as `Is single-valued`, declares nothing under the new name.

### An answer may surprise you
- Under `Is nested`, a room and its building clash until the wiki says that one is in the other.
- An HTML table is quoted as one sentence.
- A sentence that starts on the last line of a longer template is cut at that line's end.
- `boxes` and `why` say that there's no such page if you name a redirect whose target has no page and no facts,
  unless the redirect mends capitals.

### Time and memory
A wiki of 100,000 pages (170 MB) with 1.2 million facts takes about 2 seconds and 300 MB. All facts are
kept in memory, and a run of n transitive links makes about n²/2 of them. With `Follows from` and
`Is nested`, 100,000 short pages of services, servers and rooms, with 900,000 facts, take about the same.
Each pair of pages that a chain's first steps join is kept too. Two steps that both run along the same n
links, as `Located in > Located in` would, take about n³/6 steps, which is a second for 500 links.

Two kinds of chain are slow where n services run on one server:
- `Runs on > Hosts > Owner` keeps all n² pairs of services, however few facts it gives. 2,000 services take
  2 seconds and 800 MB, and 4,000 take 10 to 15 seconds and 3 GB.
- A property that follows from `Runs on > Hosts` and is also transitive takes about n³ steps. That's 3 seconds for
  500 services, nearly a minute for 1,000 and nearly five for 1,500. Without `Is transitive`, 1,500 take 2 seconds.

A slip in every name adds about a tenth to the time. Titles that differ only in case, and redirect by slips to
the next such pair, take a pass over the wiki for each pair in the run, which is 0.3 seconds for 1,000 pairs.

## What's proved and what's tested
A proof shows that a rule holds for every wiki, while a test only tries some. In short, these things are proved:
- Once the marks have been read, no fact is made up and none is missed. The facts are just those that the marks state,
  and all that follows from them by the property pages' declarations.
- If a page has several values for a single-valued property, they're all disputed. Two names that redirect to one page
  are the same value.
- A comment or a code block in your prose asserts nothing, if it's written in one of the usual ways that are listed
  below.

It's only tested that all your prose is read, that names and values are spelled as you meant them, that the right
sentences are quoted, and that the results are printed correctly. The proofs are about the runs that finish, so it's
also only tested that no wiki makes the program crash or hang.

The rest of this part gives the details. The terms that the claims use are defined beside them, or in src/proofs/.

### Reading a page
These are proved, in src/prose.stet and its parts, switches.stet, layout.stet, links.stet and pages.stet:
- Nothing in an example counts as prose, from its opening up to the first thing that could close it. That's
  for an example that opens at the top of a page or just after prose, and is one of these:
  - a comment
  - one of the tags above, except a `<source>` on an indented line that may be a placeholder
  - a query whose name comes directly after its `{{`
  - an unindented fence of exactly three backticks
  - a pair of single backticks on one line, since they pair only within a line. If a comment, one of those
    tags, a query or a `#tag` block opens between them, it's only proved where their text starts with `<`
    or `{`.
- Nothing on an indented line is prose, unless the line starts with `|`, `}` or a comment, or starts
  inside another example.
- Prose only stops where an example could open: at `<`, `{`, a backtick, or whitespace that starts a line.
- `[[SMW::off]]` hides the prose up to the next `[[SMW::on]]`, and no other. A switch in an example doesn't
  count. Their other spellings, and that no other link is taken for one, are only tested.
- No mark has its brackets or its `::` outside the prose. Every mark that's written properly in the
  prose, in one paragraph and with no link inside it, is found. Whatever else starts with `[[Name::`
  there is either found or noted as unclosed.
- A page gives no more marks than were found in it, and at least one warning for each that it drops. Which
  ones it drops is only tested. A mark with code in its property's name is an example, and needs no warning.

It isn't proved that all your prose is read, since whether an example really opens, and where it ends, are only
tested. These are only tested too:
- examples that nest or directly follow one another, that a placeholder hides nothing, and the indented lines
  of templates and tables. Those are compared with a model, on generated pages where they all overlap.
- the other ways to write an example, such as longer or indented fences, fences in lists, double backticks,
  `{{ #ask:` with a space, `#tag` blocks, and tags with a `<` in an attribute
- cutting a mark's property, value, line and sentence out of the text, and recognizing `#REDIRECT`
- the warnings for an example that's never closed, for a doubtful indent, backtick or fence, for a mistyped
  redirect, and for `#set` and `#subobject`

### From the marks to the facts
These are proved, in src/wiki.stet and the modules that it joins:
- A redirect is the same value as its target, even through other redirects or in a loop. Every other page is only
  itself, so two such pages are never one value. A property's redirect to a page that's no property doesn't count.
  Once the redirects have been gathered, following them never joins names that they don't link.
- A name that differs from just one page's title only in case is the same value as that page. If it fits
  several, it's never taken for one of them unless they're all one value. That it's forgiven when they are, and
  which letters differ only in case, are only tested. A name with no `#` that fits no page is only itself.
- If a name with a `#` matches no page, the lookup gives the page that's named before the `#`, even by a slip.
  With several, the longest title wins, up to 4,096 bytes. A `#` before a space doesn't count. A name that a
  redirect gives to mend its own capitals is left whole. That marks and redirects use this lookup for their
  sections, and that an underscore is a space, are only tested.
- Each stated fact comes from a mark, with the redirects followed in its subject, its property and, if
  it's a page, its value. Each mark states a fact, unless its value is empty or can't be a page's name, or it's
  a declaration that's misplaced or can't be read. Then it has a warning on its line.
- The rules are just those that property pages declare, except that `Has type`, `Is transitive`,
  `Is single-valued` and `Is nested` are always single-valued themselves. Inverses and transitivity are only
  between pages, `Follows from` only counts where its types fit, and `Is nested` only on a transitive property
  that isn't single-valued. Where declarations disagree, one of them counts. That it's the first on the page is
  only tested.
- The facts are just the stated ones and all that follows from them by those rules, each once.
- Each fact's subject is among the pages that get a box, and a box is given just its own page's facts.
- If a page has several values for a single-valued property, they're all disputed. For a nested property, the
  fact that puts a page inside itself is disputed, or else the page's nearest values, if it has several. No
  other fact is disputed, and no value is counted twice.
- A nested property gives a contradiction just when some page is inside itself, or has two values with
  neither inside the other.
- The facts that are gathered for a trace include all that the traced fact rests on.

These are only tested:
- spelling titles and values, recognizing a declaration's name and reading its value, and looking up a
  property's type. The claims above use that same code, so they don't vouch for it.
- which redirects mend their own capitals, that those are no loop, and which spelling is shown for them
- the warning for a slip that fits different pages
- that a trace uses as few stated facts as it can, and cites the right sentences, declarations and redirects
- finding the page, property and value that you name to `boxes` or `why`
- the value that's shown for a declaration, the remaining warnings, all that's printed, and the exit codes

Generated wikis, with slips in their capitals, are compared with a model. The lines that are cited for each of
their facts and contradictions have to be enough to find it again. For values that aren't nested, that also takes
the property's `Is transitive`, which a report only cites where a side needs it.

### Reading the folder
It's proved, in src/folder.stet, that no two pages have one title, that no text with a NUL byte is read as a page, and
that no pages are returned if a page's file can't be read. It's only tested which files are pages, and that there's the
whole verdict or none, whichever call to the disk fails.

While the program runs, Stet checks that it reads only the folder that it's given, and writes no file.
