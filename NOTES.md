# Notes

## Rules that must always hold
1. No fact is made up. Each one is marked in a sentence, or follows from marked sentences by what
   the property pages declare, and I can be shown those sentences. The lines that are cited for a fact
   are enough to find it again.
2. No fact is missed. All that's marked, and all that follows from it, is in the fact boxes. If a
   mark in the prose can't be used, I'm told why not.
3. An example in a code block or a comment asserts nothing.
4. If a single-valued property has different values on a page, I see them all, each with its
   sentences. A nested property gives a contradiction just when some page is inside itself, or has two
   values with neither inside the other. Nothing else is called a contradiction.
5. Two names for one page, by redirect or by spelling, are the same value, and two different pages never
   are.
6. The command never changes the wiki, and never gives a verdict on a wiki that it couldn't read in
   full.
7. A slip in the capitals of a page's name never costs me a fact, and never makes up a contradiction. The
   exception is a slip that fits two different pages, and then I'm told. A mark with a slip is still quoted as its
   author wrote it, so that I can find it on the page.
8. A fence that's typed in the middle of a line of prose, or a backtick in a word of any alphabet that has capitals,
   never loses a fact or makes one up without my being told.
9. A mistyped `#REDIRECT` on a line of prose never splits a value without my being told.

## Other rules
### Files
- A file in a subfolder is a subpage, so `Atlas/Backups.wiki` is the page Atlas/Backups. Only `Property/` stands for
  a prefix, so `User/jsmith.wiki` is a subpage of User. A link to `/Backups` is to one page, wherever it's written.
- Files that don't end in `.wiki`, and names that start with `._` or `.#` are passed over.
- A symbolic link in the folder, an unreadable page, a page with a NUL byte, two files for one title, or
  no page at all stops the run.

### Names
- After Property, User, Category, File, Template or Help, a colon ends a prefix. The prefix's case, spaces
  around that colon and the next letter's case don't matter, and a prefix alone is no page's name.
- Direction marks, soft hyphens and zero-width spaces don't count in a name or a value.
- A slip that fits several titles of one value means the one that's no redirect, or else the first that redirects to
  some other name, in the order of their files.
- The warning for a slip that fits different pages lists their titles in the order of their code points. It's given
  for a property's name too, unless that's a built-in one, and for the part before a section's `#`.

### Redirects
- Only comments, blank lines, spaces and tabs may come before `#REDIRECT`.
- A `#REDIRECT` that's no redirect gets its warning even after a comment, and on an indented line if it comes first on
  its page. One in small letters may be an item of a list, and gets none.
- Marks on a redirect's page are facts about its target. Even its own link is one, as in `[[Net::LDAP]]`, unless that
  starts with a colon. But no mark counts on its line if that's indented.
- A redirect to its own title in other capitals only mends them if no other page gives that name a meaning. The name's
  other spellings and its sections go through the redirect, which is cited. A # in the redirect itself is part of the
  name, since there's no such page.
- A loop of redirects gets a warning. A redirect to its exact title is a loop, and so is one that comes back by a slip
  in another page's redirect.
- A property's redirect to a page that's no property gets a warning.

### Marks and values
- Only a mark's first `::` separates, so a value can be an IPv6 address. A mark has one value, even with commas.
- A mark may span lines but not paragraphs, and its value can't hold a link, a template or a query.
  Otherwise it's ignored, with a warning.
- Code in a value is just text, without the comments or `<nowiki>` tags inside it. A value may end in brackets of its
  own, as `argv[0]` does. Text values keep their underscores.
- A value that isn't of its property's type gets a warning, and is compared as it's written.
- Numbers have no units or exponents. `9/1/2027` isn't a date, since it's ambiguous.
- `#set` and `#subobject` aren't read. Each call outside examples gets a warning on its first line, and so does one on
  an indented line that may be no example.

### Examples
- A mark with code or `<nowiki/>` in its property's name is an example.
- `{{#tag:pre|…}}` hides what `<pre>` does, and so for the other tags. A fence may follow a list's markers.
- `<source>` or `<syntaxhighlight>` with the attribute `inline`, whatever its value, is code inside its sentence,
  as `<code>` is. So it may be in a mark's value.
- Where two kinds of example overlap, the one that opens first counts, so a page can show `<!--` between backticks.
  But an indent doesn't stop a comment, tag or query from opening on its line, and running on below it. And a backtick
  doesn't pair with one inside such markup that opens further along its line, except as README.md's limits say.
- `[[SMW::off]]` and `[[SMW::on]]` are never facts. They may have spaces and be in any case, and they don't nest.
- A comment, tag, fence, query or `[[SMW::off]]` that's never closed hides the rest of its page, with a warning.

### Indented lines
- Marks in a template's arguments or a table's cells count, even on an indented line that starts with `|`.
  That line is code if the template or table only opens on a line of code.
- Braces that are never closed are no template. A table opens at a line's start, and may be left open.
- Two kinds of indented line are code, but may be no example. One is any other line in a template or a table, and it
  gets a warning if it has a mark. The other starts with an opening table, tr, td, th, div, p or li tag, and it gets
  one if it has a mark that only the indent hides.

### Backticks
- A line with a mark gets a warning if it has a pair of backticks and leaves one over.
- The warning for a stray fence is for three or more backticks, anywhere on a line of prose, that open no fence and
  pair with none. A line gets one, even if the mark after them is hidden or unclosed. If they're switched off, a hidden
  switch has to come after them too.

### Declarations
- A property with no page holds pages, and gets one warning, unless it's declared as an inverse. The
  warning is on the first mark that uses it, as its property or as a step of `Follows from`.
- The types String, Code, URL, Email and Telephone number mean Text. `&gt;` separates a chain's steps as `>` does.
- A declaration is ignored, with a warning, if it's not on a property's page or has an unknown value. So is a
  `Follows from` if a step can't be a name, or if a step or the declaring property is built in.
- A declaration is also ignored, with a warning, if it gives an inverse to a property whose values aren't pages, makes
  such a property transitive, or is a `Follows from` or an `Is nested` that doesn't meet README.md's conditions. But
  it's still a fact about its property, so such a chain's steps still get the warning for a property with no page.
- A property may be both transitive and single-valued. Any run of two links is then a contradiction.
- A ring of transitive links relates each of its pages to itself, which is no contradiction unless
  the property is nested. Then each page of the ring is reported as inside itself, and for nothing else
  by that property. Values that are in one ring are inside each other, so none of them is nearest.

### Boxes and traces
- Fact boxes and reports go to standard output. Control characters from the wiki are printed as U+FFFD.
- A name with no page gets a fact box if facts about it are inferred. A mended name with no facts only gets one if
  you ask for it. A box's `also called` lists redirects, and not slips.
- A stated fact is cited with every sentence that states it. An inferred one is cited with one shortest derivation.
  Its length is counted in stated facts, and a fact that's used twice counts twice, but is cited once. Lengths
  from 2^63 - 1 up count as a tie. An inverse is cited in the order of the fact that it turns round.
- A trace also cites the declarations that were applied, the type of each property along it whose values
  aren't pages, and the redirects that were followed in any of those marks.

### Quoted sentences
- A sentence is quoted whole for each fact, however long it is, and with whatever is switched off in it.
- A full stop doesn't end a sentence after an initial, or before a small letter, in any alphabet that has capitals.
- A line that starts with a template, closes it and goes on in words is ordinary prose, so a sentence runs on both
  into it and out of it. Words are letters or digits of any script, or code, outside the line's templates.
