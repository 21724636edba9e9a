// Which stage is showing.

pub table Stage | title: Str {
  list          | "List"
  names         | "Names"
  duplicates    | "Duplicates"
  oversights    | "Oversights"
  classes       | "Classes"
  export        | "Export"
}

pub var current = Stage.classes

pub fn show(stage: Stage) { @current = stage }
