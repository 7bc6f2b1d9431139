# Notes

## Open questions
SPEC.md is a brief, so these were decided here. The owner may want otherwise.

- **Which wiki is it?** Taken to be MediaWiki text with Semantic MediaWiki's `[[Property::Value]]`,
  exported as one `.wiki` file for each page. Templates aren't expanded.
- **Where do the fact boxes go?** To standard output. The command changes no file.
- **What does "pass along chains" cover?** One property, repeated: a room in a building on a campus
  is on that campus. Chains that mix two properties can't be declared.
- **May a property be both transitive and single-valued?** Yes, and inferred values count like
  stated ones, so any chain of two links is then a contradiction. Excusing them could hide a real one.

## Rules that must always hold
1. No fact is made up. Each one is marked in a sentence, or follows from marked sentences by what
   the property pages declare, and I can be shown those sentences.
2. No fact is missed. All that's marked, and all that follows from it, is in the fact boxes. If a
   mark can't be used, I'm told.
3. An example in a code block or a comment asserts nothing.
4. If a single-valued property has different values on a page, I see them all, each with its
   sentences. Nothing else is called a contradiction.
5. Two names that redirect to one page are the same value, and two different pages never are.
6. The command never changes the wiki, and never gives a verdict on a wiki that it couldn't read in
   full.
