# Reviews

## 2027-01-09, at 66303ff

**Three bugs found.** This second review looked where the one below didn't: at traces and their quotes, typed
values, prose that isn't English, and what declarations cost together. Runs on is single-valued in bug 1 and in
the cases for the owner.

### Bugs, worst first
1. **Backticks that touch letters outside ASCII lose a fact, or make one up, with no warning.** Here they're typed
   for the apostrophes in Ukrainian words:

       Сайт комп`ютерного класу працює на [[Runs on::Atlas]] і з`єднаний з мережею.
       Він працює на [[Runs on::Zeus]].

   - Right: a warning on line 1, so that `check --strict` exits with 1. NOTES.md says that a line with a mark gets
     one "if a pair of backticks on it touches a word". An English line does get it:
     ``Bob`s site runs on [[Runs on::Atlas]] and it`s fast.``
   - Seen: `2 facts (0 inferred), 0 contradictions, 0 warnings`, and exit code 0. Atlas is gone, and so is its
     contradiction with Zeus.

   The other way round, this example asserts Hermes, also with no warning and exit code 0:

       Для комп`ютера пишіть `[[Runs on::Hermes]]` обов`язково.

2. **A property that's transitive and also follows from a chain takes minutes, where seconds would do.**

       Property/Runs_on.wiki      [[Inverse of::Hosts]]
       Property/Fails_with.wiki   [[Follows from::Runs on > Hosts]] [[Is transitive::true]]
       S0.wiki to S1499.wiki      [[Runs on::Cluster]]

   - Right: a few seconds for `check`. Without `Is transitive` it infers just the same 2,251,500 facts in 1.8 s.
     README.md warns of cubic time only where two steps run along the same links, as in `Located in > Located in`.
   - Seen: 277 s. With 1,000 services it's 55 s against 0.5 s, and with 500 it's 3.6 s against 0.2 s.

3. **A trace quotes part of a sentence, which can say the opposite of the page.** The facts themselves are right.
   - Right: the whole sentence. SPEC.md promises the sentences behind both sides, and NOTES.md says "A sentence is
     quoted whole for each fact". With `O. Yilmaz`, the first one below is.
   - Seen, from `why`, with each page above its quote:

         It is not, as Ö. Yilmaz says, on [[Runs on::Zeus]].
           Yilmaz says, on [[Runs on::Zeus]].

         Неверно, что в 2020 г. он работал на [[Runs on::Ares]].
           он работал на [[Runs on::Ares]].

         It no longer runs <syntaxhighlight lang="sh" inline>httpd</syntaxhighlight> on [[Runs on::Atlas]].
           on [[Runs on::Atlas]].

         {{Warning}} It no longer runs
         on [[Runs on::Eos]].
           on [[Runs on::Eos]].

### What was tried
- 1,500 random wikis against a separate model, with all five types, every declaration but `Is nested`, slips,
  chains of redirects, CRLF and byte-order marks. The facts, contradictions and exit codes agreed. Each of their
  23,407 traces quoted the right lines, and those were enough to find its fact again by a shortest chain.
- By hand: about 40 wikis, with backticks and sentences in other languages, control characters, mistyped redirects
  and closers, odd Text and Date values, negative numbers given to `why`, and files that aren't UTF-8.
- A page with 101,000 inferred values takes 2 s in `boxes`, `why` and `check`. 5,000 pages with five transitive
  links each, and a transitive inverse, take 7 s for 7 million facts.

### For the owner to decide
None of these gets a warning. The worst come first.

1. **Code between backticks asserts, if its line is wrapped.** This page gets Hermes:

       Run `grep -n
       [[Runs on::Hermes]] *.wiki` to find it.

   A test shows that backticks are meant to pair only within a line, which keeps a stray one from hiding prose. But
   Markdown takes this for code, and README.md says that nothing is asserted between backticks, and calls that
   proved. The claim covers only a pair on one line, so README.md should at least say so.
2. **A mistyped closer hides the prose up to some later one.** After `<nowiki>ls<nowiki>`, marks are lost up to the
   page's next `</nowiki>`, as in MediaWiki. After `{{#ask: … }` they're lost up to a spare `}}`, even one in
   `<code>{"a":{"b":1}}</code>`. Inside a query, that same code ends it early, so the marks after it assert.
3. **A mistyped redirect is an ordinary page**, so its name and its target are two values. That goes for
   `#REDIRECT [[Atlas`, `#REDIRECT Atlas`, a space before the `#`, and `__NOTOC__` on the line above.
4. **A page whose file's name isn't UTF-8 is read under a garbled title.** With `Café.wiki` named in Latin-1, marks
   that name Café are about another page, so a contradiction with them passes `--strict`. Text that isn't UTF-8 stops
   the run. Should such a name?
5. **Some values are cut short.** As Text, `[[V::ls | wc]]` and `[[V::ls | sort]]` are the one value `ls`, and
   `[[V::a[b[0]] + c]]` is `a[b[0`. As a page, the address in `[[V::::1]]` is shown as `:1`.
6. **A few more examples assert**: a line that starts with a comment and then a space, a fence whose lines start
   with `;`, `<samp>`, and indented lines in a file whose lines end in a bare CR.
7. **A moved built-in property declares nothing.** If `Property:Is single-valued` redirects to `Property:Unique`,
   then `[[Unique::true]]` is only a fact, and two values pass `--strict`.
8. **`boxes` and `why` deny a redirect whose target has no page and no facts.** They say "the wiki has no page called
   Web01", though Web01.wiki is there.

## 2027-01-09, at 8467ebf

**No bug found.** The cases below are for the owner to decide.

### What was tried
- 2,500 random wikis against a separate model, with slips, titles that differ only in case, redirects, sections
  and five of the six declarations (not `Has type`). The facts, the `!` flags and the exit codes all agreed.
- 1,500 wikis of 40 pages of jumbled markup, through `boxes` and `check`. None panicked or hung.
- By hand: about 60 pages of odd markup, slips in Greek, German, Georgian and Turkish, odd numbers and dates,
  a wiki inside another or reached by a link, a pipe named as a page, odd file names, and a full disk.
- 100,000 pages, mostly with Cyrillic names. With every name in capitals, `check` takes 2 s, as it does without
  slips, and the boxes are identical. Chains, rings and stars of 2,000 pages (4 to 7 million facts) take 1 to 6 s.

### For the owner to decide
Each follows Markdown, MediaWiki or a limit that README.md or NOTES.md gives, but could hurt a user. The worst
come first. Runs on is single-valued throughout.

1. **The end of a mid-sentence fence hides the prose after it.** This page gets only Zeus, and
   `check --strict` passes:

       To restart it, run: ```
       systemctl restart moodle
       ```
       It runs on [[Runs on::Atlas]].

       To stop it, run: ```
       systemctl stop moodle
       ```
       It runs on [[Runs on::Zeus]].

   Lines 3 to 8 are taken for a fence, as in Markdown. It's settled that marks count inside a mid-sentence
   fence, but NOTES.md doesn't say that the prose between two of them is lost. Should it get a warning?
2. **A comment or a tag that's shown on an indented line hides the prose below.** This page also gets only
   Zeus, with no warning. Its first line starts with a space:

        grep -c '<!--' config.xml
       It runs on [[Runs on::Atlas]].
       <!-- checked in May -->
       It runs on [[Runs on::Zeus]].

   So it goes with ` echo '<pre>'` before a later `<pre>` block. MediaWiki would hide that too. But NOTES.md
   says that the example that opens first counts, and here that's the indented line. Which is meant?
3. **A chain through a busy server takes gigabytes for a few facts.** Declare `[[Inverse of::Hosts]]` on
   Runs on, and `[[Follows from::Runs on > Hosts > Owner]]` on Notify. Give each service
   `[[Runs on::Cluster]] [[Owner::IT]]`. 2,000 services take 2 s and 790 MB, and 4,000 take 15 s and 3.1 GB, for
   16,002 facts. At that rate 10,000 would need about 20 GB. README.md says only that the pairs are kept.
4. **Some marks are passed over with no warning**, so a contradiction with them passes `--strict`:
   - a mark on the indented second line of a list item, an `<li>`, a `<div>` or a `<blockquote>`
   - Semantic MediaWiki's older spelling, `[[Runs on:=Atlas]]`
   - all of `.NET/Core.wiki`, if there's no `.NET.wiki`, or if that's spelled `.Net.wiki`. A slip isn't
     forgiven there.
5. **A slip that fits two pages gets no warning** (open in NOTES.md). With pages AIX and Aix,
   `[[Runs on::AIX]] [[Runs on::AIx]]` is a contradiction, and nothing says why. Turkish capitals, also open,
   do the same: `AĞRI HALL` contradicts `Ağrı hall`, though there's a page Ağrı Hall.
6. **A redirect that mends capitals is called a loop, if its target has no page yet.** With
   `#REDIRECT [[Old Hall]]` in `Old hall.wiki`, `--strict` fails, and `[[Runs on::Old Hall]]` is shown as Old hall,
   the spelling that the redirect was meant to retire. No fact is lost.
7. **A `#` can merge two values.** With a page Rack, `[[Runs on::Rack#1]] [[Runs on::Rack#2]]` is one value,
   with no warning. The other way round, `Atlas #Disks` and `Atlas#` each contradict `Atlas`.
8. **An HTML table or list is quoted as one sentence.** A table of 5,000 rows, each on its own line with a
   `[[Hosts::…]]`, is printed whole for each row that's disputed. 100 contradictions make a report of 28 MB.
