import ./testing/points { rectangle }

test "each mark is reported with its own error" {
  header = ppm.Header { width: 3, height: 2, maxval: 255 }
  choice = Choice { marks: rectangle(6, 6, 54, 74) }
  expect summary(header, choice, [0.1, 0.02, 3, 0.000004], []).lines()[1..] == [
    "top left mark at 6,6: reprojection error 0.100000 px",
    "top right mark at 54,6: reprojection error 0.020000 px",
    "bottom right mark at 54,74: reprojection error 3.000000 px",
    "bottom left mark at 6,74: reprojection error 0.000004 px",
  ]
}
