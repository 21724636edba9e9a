// Which stage is showing.

pub table Stage | title: Str {
  list          | "List"
}

pub var current = Stage.list

pub fn show(stage: Stage) { @current = stage }
