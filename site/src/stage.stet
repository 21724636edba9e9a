// Which stage is showing.

pub table Stage | title: Str {
  list          | "List"
  names         | "Names"
  duplicates    | "Duplicates"
  oversights    | "Oversights"
}

pub var current = Stage.list

pub fn show(stage: Stage) { @current = stage }
