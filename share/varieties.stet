// The kinds of koi that a pond can be known for. The page paints each pond's fish in these colors.
pub table Variety | label: Str  | skin: Literal | patches: Literal | spots: Literal {
  kohaku          | "Kohaku"    | "#fdf8ef"     | "#dc3d22"        | "transparent"
  sanke           | "Sanke"     | "#fdf8ef"     | "#dc3d22"        | "#20232a"
  showa           | "Showa"     | "#20232a"     | "#dc3d22"        | "#fdf8ef"
  utsuri          | "Utsuri"    | "#20232a"     | "#fdf8ef"        | "#fdf8ef"
  asagi           | "Asagi"     | "#a9c4d6"     | "#6f93ad"        | "#e8743b"
  ogon            | "Ogon"      | "#f2c14e"     | "#f8dc8e"        | "transparent"
  chagoi          | "Chagoi"    | "#b9895a"     | "#a07246"        | "transparent"
  mixed           | "Mixed koi" | "#f08a3c"     | "#fdf8ef"        | "#20232a"
}
