// What you've chosen to look at.
import json { Json }
import time { Date }
import ./rules/games { Side }
import ./rules/narrowing { Narrowing }

pub table Collection | title: Str {
  chess              | "Sample: chess club"
  village            | "Sample: village game"
  own                | "My games"
}

pub data Viewpoint {
  collection: Collection = :chess,
  side: Side? = some(:player("Ada", :first)),
  narrowing: Narrowing = Narrowing {},
  compared_at: Date? = none,
}

Collection is Json
Viewpoint is Json
