import ./syntax { Syntax }
import ./tree { Tree }

pub fn parse(source: Str) -> Tree { Tree(Syntax.parse(source).nodes()) }
