import ./sketches { dots }

test "neighbors in a row are drawn as one rectangle" {
  expect area_path(dots([(0, 0), (1, 0), (3, 0), (4, 1)]))
    == "M32 32h16v8h-16zM56 32h8v8h-8zM64 40h8v8h-8z"
}

test "an outline has no line between two covered cells" {
  expect outline_path(dots([(0, 0), (1, 0)])) == "M32 32h8M32 40h8M32 32v8M40 32h8M40 40h8M48 32v8"
  expect outline_path(dots([(0, 0), (0, 1)])) == "M32 32h8M32 32v8M40 32v8M32 48h8M32 40v8M40 40v8"
}
