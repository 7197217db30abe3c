// The names of the things that get photographed.

pub table Side | letter: Str | plural: Str {
  front        | "r"         | "fronts"
  back         | "v"         | "backs"
}
