import cli
import io
import system
import ./folder { Refusal }
import ./report
import ./wiki { Wiki }

// Collects the facts that are marked in a folder of .wiki files, and infers what follows from them.
type Command =
  | boxes(wiki: cli.File, pages: List<Text>)  // print the fact box of each page, or of those named
  | check(wiki: cli.File, Check)  // report contradictions, and exit with 1 if there are any
  // trace facts to their sentences
  | why(wiki: cli.File, page: Text, property: Text?, value: Text?)

data Check {
  strict: Bool,  // also exit with 1 if there's a warning
}

Command is cli.Cli
Check is cli.Cli

fn load(location: cli.File) -> Wiki { Wiki.of(folder.read_pages(location.path())) }

fn find_page(wiki: Wiki, name: Str) -> Text {
  wiki.look_up(name) else fail Refusal { message: "the wiki has no page called {name}" }
}

fn print_boxes(wiki: Wiki, names: [Text]) {
  chosen = if names.is_empty() {
    wiki.box_titles()
  } else {
    names.map(name => find_page(wiki, name))
  }

  aliases = wiki.names.aliases()
  io.with_stdout(
    add => for at, title in chosen {
      if at > 0 { add("\n") }
      add(report.fact_box(wiki, title, aliases.get(title) else []))
    }
  )
}

fn print_check(wiki: Wiki, options: Check) -> u8 {
  io.with_stdout(add => {
    for slot in wiki.contradictions.keys().sorted() { add(report.contradiction(wiki, slot) + "\n") }
    for warning in wiki.warnings { add(report.warning(warning)) }
    add(report.summary(wiki))
  })

  has_failed =
    not wiki.contradictions.is_empty() or (options.strict and not wiki.warnings.is_empty())
  if has_failed { 1 } else { 0 }
}

fn print_why(wiki: Wiki, name: Str, property: Text?, value: Text?) -> u8 {
  title = find_page(wiki, name)
  chosen = if property is some(written) {
    wiki.facts_matching(title, written, value)
  } else {
    wiki.facts_of(title)
  }

  if chosen.is_empty() {
    return io.report(1, "wikifacts: {system.unquoted_line(title)} has no such fact")
  }

  io.with_stdout(add => {
    add(report.heading(title))
    for at in chosen { add(report.explanation(wiki, at)) }
  })

  0
}

fn run(command: Command) -> u8 {
  match command {
    :boxes(location, names) => {
      print_boxes(load(location), names)
      0
    }
    :check(location, options) => print_check(load(location), options)
    :why(location, page, property, value) => print_why(load(location), page, property, value)
  }
}

fn main() -> u8 {
  command = cli.read<Command>("wikifacts") catch e { return cli.report(e) }
  run(command) catch failure {
    match failure {
      Refusal(refusal) => io.report(2, "wikifacts: {system.unquoted_line(refusal.message)}")
      io.Error(error) => io.report(2, "wikifacts: {error}")
    }
  }
}
