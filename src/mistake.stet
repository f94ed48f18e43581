// Something wrong in one of the planner's files. The caller knows which file it is.
pub data Mistake { line: Int? = none, message: Text }

pub fn Mistake.on(line: Int, take message: Text) -> Mistake { Mistake { line, message } }

pub fn Mistake.described(self, file: Str) -> Text {
  if @line is some(line) { "{file}, line {line}: {@message}" } else { "{file}: {@message}" }
}

expect Mistake.on(3, "no such place").described("roads.csv") == "roads.csv, line 3: no such place"
