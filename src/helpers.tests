import ./syntax { Syntax }
import ./tree { Tree }
import ./versions { Versions }

pub fn parse(source: Str) -> Tree { Tree(Syntax.parse(source).nodes()) }

pub fn versions_of(before: Str, after: Str) -> Versions { Versions(parse(before), parse(after)) }
