# Notes

## Rules that must always hold
1. No fact is made up. Each one is marked in a sentence, or follows from marked sentences by what
   the property pages declare, and I can be shown those sentences. The lines that are cited for a fact
   are enough to find it again.
2. No fact is missed. All that's marked, and all that follows from it, is in the fact boxes. If a
   mark in the prose can't be used, I'm told why not.
3. An example in a code block or a comment asserts nothing.
4. If a single-valued property has different values on a page, I see them all, each with its
   sentences. A nested property gives a contradiction just when some page is inside itself, or has two
   values with neither inside the other. Nothing else is called a contradiction.
5. Two names for one page, by redirect or by spelling, are the same value, and two different pages never
   are.
6. The command never changes the wiki, and never gives a verdict on a wiki that it couldn't read in
   full.
7. A slip in the capitals of a page's name never costs me a fact, and never makes up a contradiction.
   The exception is a slip that fits two different pages, and then I'm told.
8. A mark with such a slip is still quoted as its author wrote it, so that I can find it on the page.
9. A fence that's typed in the middle of a line of prose, or a backtick in a word of any alphabet that has capitals,
   never loses a fact or makes one up without my being told.
10. A mistyped `#REDIRECT` on a line of prose never splits a value without my being told.

## Other rules
- Marks are Semantic MediaWiki's, and templates aren't expanded. Both branches of an `#if` count, so they
  can contradict each other.
- Fact boxes and reports go to standard output.
- Titles follow MediaWiki: underscores, runs of spaces and the first letter's case don't matter. Files whose
  titles differ in the case of other letters are different pages. Text values keep their case and underscores.
- A name that's no page's title, but differs from one only in case, means that page. The slip gets no
  warning and no line in a trace, and isn't listed under `also called`. Names that match no page keep their case.
- A slip that fits several titles is forgiven if redirects make them all one value. It means the one that's no
  redirect, or else the first that redirects to some other name, in the order of their files.
- A slip that fits different pages is a name with no page. Each mark or redirect that has one gets a warning for it,
  with the titles in the order of their code points. That goes for a property's name too, unless it's a built-in
  one, and for the part before a section's `#`.
- Capitals are paired by Unicode's default, so `KADIKÖY` isn't Kadıköy, and `BİLGİ` isn't Bilgi.
- A redirect to its own title in other capitals leads to that name, unless another page gives the name a meaning.
  With no facts it isn't listed, but `boxes` and `why` accept it. Its other spellings and its sections go through
  the redirect, which is cited. A # in the redirect itself is part of the name, since there's no such page.
  A redirect to its exact title is a loop, and so is one that comes back by a slip in another page's redirect.
- After Property, User, Category, File, Template or Help, a colon ends a prefix. The prefix's case, spaces
  around that colon and the next letter's case don't matter, and a prefix alone is no page's name. Only
  `Property/` is also a folder's way to write one, so `User/jsmith.wiki` is a subpage of User.
- Direction marks, soft hyphens and zero-width spaces don't count in a name or a value.
- A file in a subfolder is a subpage, so `Atlas/Backups.wiki` is the page Atlas/Backups. A link to `/Backups`
  is to one page, wherever it's written.
- Files that don't end in `.wiki`, and names that start with `._` or `.#` are passed over.
- A symbolic link in the folder, an unreadable page, a page with a NUL byte, two files for one title, or
  no page at all stops the run.
- `Atlas#Disks` means Atlas if that page exists. Otherwise, as in `Rack #1` or `C#`, the # is part of the name.
  With several, the longest page counts, even if it takes a slip, so `RACK #1#Power` means Rack #1. A # before
  a space or an underscore never starts a section, so `C# 10` isn't C.
- Only comments, blank lines, spaces and tabs may come before `#REDIRECT`. If its line is indented, no mark on it
  counts.
- Any other line of prose that starts with `#REDIRECT`, in capitals, gets a warning, even after a comment. So does
  a mistyped one that's indented, if it comes first on its page. One in small letters may be an item of a list,
  and gets none.
- `[[Net::LDAP]]` is a mark even in a redirect, unless it starts with a colon or its line is indented.
- Marks on a redirect's page are facts about its target.
- A loop of redirects gets a warning, and its names count as one value.
- A property may redirect to another property. Its redirect to any other page is ignored, with a warning.
- A name with no page gets a fact box if facts about it are inferred.
- A property with no page holds pages, and gets one warning, unless it's declared as an inverse. The
  warning is on the first mark that uses it, as its property or as a step of `Follows from`.
- Only a mark's first `::` separates, so a value can be an IPv6 address. A mark has one value, even with commas.
- A mark may span lines but not paragraphs, and its value can't hold a link, a template or a query.
  Otherwise it's ignored, with a warning.
- A mark with code or `<nowiki/>` in its property's name is an example. Code in its value is just text,
  without the comments or `<nowiki>` tags inside it. A value may end in brackets of its own, as `argv[0]` does.
- Marks in a template's arguments or a table's cells count, even on an indented line that starts with `|`.
  That line is code if the template or table only opens on a line of code.
- Any other indented line in a template or a table is code, and a mark on it is ignored, with a warning.
- So is an indented line that starts with an opening table, tr, td, th, div, p or li tag. It gets one
  warning, if it has a mark that only the indent hides.
- `#set` and `#subobject` aren't read. Each call outside examples gets a warning on its first line, and so
  does one on either of those two kinds of indented line, since they may be no example.
- Where two kinds of example overlap, the one that opens first counts, so a page can show `<!--` between
  backticks. An indent is no such opening, so a comment, tag or query that opens on an indented line runs on to its
  own closer. And a backtick doesn't pair with one inside a comment, tag or query that opens further along
  its line. That markup has to be closed before another of its kind opens, and not come directly after the
  backtick, or it's taken as being shown. A stray backtick can then let it assert, not always with a warning.
- Marks count in `<tt>`, `<kbd>`, a `~~~` fence, and a fence that opens in the middle of a sentence.
- A line of prose gets one warning if three or more backticks on it open no fence and pair with none, and a mark
  comes after them, even one that's hidden or unclosed. If they're switched off, a hidden switch has to come
  after them too. Three backticks at the end of an indented line get no warning.
- A line with a mark gets a warning if a pair of backticks on it touches a word, or leaves one over.
- Braces that are never closed are no template. A table opens at a line's start, and may be left open.
- `{{#tag:pre|…}}` hides what `<pre>` does, and so for the other tags. A fence may follow a list's markers.
- `[[SMW::off]]` and `[[SMW::on]]` are never facts, and switch nothing inside an example. They may have
  spaces and be in any case, and they don't nest. What's switched off is still quoted with its sentence.
- A comment, tag, fence, query or `[[SMW::off]]` that's never closed hides the rest of its page, with a warning.
- A value that isn't of its property's type gets a warning, and is compared as it's written.
- Numbers have no units or exponents. `9/1/2027` isn't a date, since it's ambiguous.
- The types String, Code, URL, Email and Telephone number mean Text.
- A declaration is ignored, with a warning, if it's not on a property's page, has an unknown value, or
  gives an inverse to a property whose values aren't pages, or makes such a property transitive.
- `Follows from` is ignored, with a warning, if a step can't be a name, if a step or the declaring property
  is built in, or if its types don't fit. `&gt;` separates steps as `>` does.
- `Is nested` is ignored, with a warning, unless the property is transitive and isn't single-valued.
- A declaration that's ignored for its types, or for its property's other declarations, is still a fact
  about its property. So the steps of such a chain still get the warning for a property with no page.
- Declarations that disagree are a contradiction, and the first counts until that's mended.
- A property may be both transitive and single-valued. Any chain of two links is then a contradiction.
- A ring of transitive links relates each of its pages to itself, which is no contradiction unless
  the property is nested. Then each page of the ring is reported as inside itself, and for nothing else
  by that property. Values that are in one ring are inside each other, so none of them is nearest.
- A stated fact is cited with every sentence that states it. An inferred one is cited with one shortest chain.
  Its length is counted in stated facts, and a fact that's used twice counts twice, but is cited once. Lengths
  from 2^63 - 1 up count as a tie. An inverse is cited in the order of the fact that it turns round.
- A sentence is quoted whole for each fact, however long it is. A full stop doesn't end one after an initial, or
  before a small letter, in any alphabet that has capitals.
- `<source>` or `<syntaxhighlight>` with the attribute `inline`, whatever its value, is code inside its sentence,
  as `<code>` is. So it may be in a mark's value.
- A line that starts with a template, closes it and goes on in words is ordinary prose, so a sentence runs on both
  into it and out of it. Words are letters or digits of any script, or code, outside the line's templates.
- A trace also cites the declarations that were applied, the type of each property along it whose values
  aren't pages, and the redirects that were followed in any of those marks.
- Control characters from the wiki are printed as U+FFFD.
