// Files that several of the end-to-end tests use.

// A file's name in the wiki, and its text.
pub type File = (Text, Text)

// A small wiki with no contradiction, among some files that are no pages.
pub const campus: List<File> = [
  ("Property/Runs_on.wiki", "One host each [[Is single-valued::true]]. See [[Inverse of::Hosts]]."),
  ("Property:In.wiki", "It nests [[Is transitive::true]]."),
  ("Moodle.wiki", "Our VLE. It runs on [[Runs on::web01]].\n<!-- [[Runs on::Zeus]] -->"),
  ("Web01.wiki", "#REDIRECT [[Atlas]]"),
  ("Atlas.wiki", "It's in [[In::Room 1]].\n\nIt has [[Hosts::Moodle]]."),
  ("Room 1.wiki", "Part of [[In::Hall]]."),
  (".NET.wiki", "Nothing yet."),
  ("._Atlas.wiki", "[[In::Litter]]"),
  (".git/Old.wiki", "[[In::History]]"),
  ("notes.txt", "[[In::Notes]]"),
]

// The property pages that several tests share.
pub const runs_on_one: File = ("Property/Runs_on.wiki", "Just [[Is single-valued::true|one]].\n")

pub const runs_on_with_inverse: File =
  ("Property/Runs_on.wiki", "A server [[Inverse of::Hosts|hosts]] it.\n")

pub const runs_on_one_with_inverse: File = (
  "Property/Runs_on.wiki",
  "A server [[Inverse of::Hosts|hosts]] it.\n\nThere's just [[Is single-valued::true|one]].\n",
)

pub const located_in_one_with_inverse: File =
  ("Property/Located_in.wiki", "Just [[Is single-valued::true|one]]. See [[Inverse of::Holds]].\n")

pub const located_in_nested: File = (
  "Property/Located_in.wiki",
  "It [[Is transitive::true|chains]].\n\nPlaces are [[Is nested::true|nested]].\n",
)

pub const located_in_nested_with_chain: File = (
  "Property/Located_in.wiki",
  "It [[Is transitive::true|chains]].\n\nPlaces are [[Is nested::true|nested]].\n\n"
    + "A service is [[Follows from::Runs on > Located in|where its server is]].\n",
)
