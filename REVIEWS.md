# Reviews

## 2027-01-09, at 8467ebf

**No bug found.** The cases below are for the owner to decide.

### What was tried
- 2,500 random wikis against a separate model, with slips, titles that differ only in case, redirects, sections
  and five of the six declarations (not `Has type`). The facts, the `!` flags and the exit codes all agreed.
- 1,500 wikis of 40 pages of jumbled markup, through `boxes` and `check`. None panicked or hung.
- By hand: about 60 pages of odd markup, slips in Greek, German, Georgian and Turkish, odd numbers and dates,
  a wiki inside another or reached by a link, a pipe named as a page, odd file names, and a full disk.
- 100,000 pages, mostly with Cyrillic names. With every name in capitals, `check` takes 2 s, as it does without
  slips, and the boxes are identical. Chains, rings and stars of 2,000 pages (4 to 7 million facts) take 1 to 6 s.

### For the owner to decide
Each follows Markdown, MediaWiki or a limit that README.md or NOTES.md gives, but could hurt a user. The worst
come first. Runs on is single-valued throughout.

1. **The end of a mid-sentence fence hides the prose after it.** This page gets only Zeus, and
   `check --strict` passes:

       To restart it, run: ```
       systemctl restart moodle
       ```
       It runs on [[Runs on::Atlas]].

       To stop it, run: ```
       systemctl stop moodle
       ```
       It runs on [[Runs on::Zeus]].

   Lines 3 to 8 are taken for a fence, as in Markdown. It's settled that marks count inside a mid-sentence
   fence, but NOTES.md doesn't say that the prose between two of them is lost. Should it get a warning?
2. **A comment or a tag that's shown on an indented line hides the prose below.** This page also gets only
   Zeus, with no warning. Its first line starts with a space:

        grep -c '<!--' config.xml
       It runs on [[Runs on::Atlas]].
       <!-- checked in May -->
       It runs on [[Runs on::Zeus]].

   So it goes with ` echo '<pre>'` before a later `<pre>` block. MediaWiki would hide that too. But NOTES.md
   says that the example that opens first counts, and here that's the indented line. Which is meant?
3. **A chain through a busy server takes gigabytes for a few facts.** Declare `[[Inverse of::Hosts]]` on
   Runs on, and `[[Follows from::Runs on > Hosts > Owner]]` on Notify. Give each service
   `[[Runs on::Cluster]] [[Owner::IT]]`. 2,000 services take 2 s and 790 MB, and 4,000 take 15 s and 3.1 GB, for
   16,002 facts. At that rate 10,000 would need about 20 GB. README.md says only that the pairs are kept.
4. **Some marks are passed over with no warning**, so a contradiction with them passes `--strict`:
   - a mark on the indented second line of a list item, an `<li>`, a `<div>` or a `<blockquote>`
   - Semantic MediaWiki's older spelling, `[[Runs on:=Atlas]]`
   - all of `.NET/Core.wiki`, if there's no `.NET.wiki`, or if that's spelled `.Net.wiki`. A slip isn't
     forgiven there.
5. **A slip that fits two pages gets no warning** (open in NOTES.md). With pages AIX and Aix,
   `[[Runs on::AIX]] [[Runs on::AIx]]` is a contradiction, and nothing says why. Turkish capitals, also open,
   do the same: `AĞRI HALL` contradicts `Ağrı hall`, though there's a page Ağrı Hall.
6. **A redirect that mends capitals is called a loop, if its target has no page yet.** With
   `#REDIRECT [[Old Hall]]` in `Old hall.wiki`, `--strict` fails, and `[[Runs on::Old Hall]]` is shown as Old hall,
   the spelling that the redirect was meant to retire. No fact is lost.
7. **A `#` can merge two values.** With a page Rack, `[[Runs on::Rack#1]] [[Runs on::Rack#2]]` is one value,
   with no warning. The other way round, `Atlas #Disks` and `Atlas#` each contradict `Atlas`.
8. **An HTML table or list is quoted as one sentence.** A table of 5,000 rows, each on its own line with a
   `[[Hosts::…]]`, is printed whole for each row that's disputed. 100 contradictions make a report of 28 MB.
