import ./syntax { Syntax }
import ./tree { Tree }
import ./versions { Versions }

pub fn parse(source: Str) -> Tree { Tree(Syntax.parse(source).nodes()) }

pub fn versions_of(before: Str, after: Str) -> Versions { Versions(parse(before), parse(after)) }

fn parse_files(sources: [Str]) -> Tree {
  Tree.of_files(sources.map(source => Syntax.parse(source).nodes()))
}

pub fn folder_versions(before: [Str], after: [Str]) -> Versions {
  Versions(parse_files(before), parse_files(after))
}
