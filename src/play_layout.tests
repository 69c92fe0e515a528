test "seven locked choices are shown at most, and one fewer than fit if the rest have to be counted" {
  (locked_count, window_height, shown) =
    each((0, 9, 0), (7, 16, 7), (8, 50, 7), (7, 15, 5), (2, 10, 0), (1, 9, 1))
  contents = Contents { note_height: 0, choices_height: 1, locked_count, flags_height: 0 }
  expect fit(contents, window_height).locked_shown == shown
}

test "the locked choices give way first, then the flags, the open choices and the note" {
  (window_height, given) = each(
    (31, (5, 7, 7, 4)),
    (24, (5, 7, 0, 4)),
    (22, (5, 7, 0, 2)),
    (18, (5, 3, 0, 2)),
    (14, (1, 3, 0, 2)),
    (0, (1, 3, 0, 2)),
  )
  contents = Contents { note_height: 5, choices_height: 20, locked_count: 20, flags_height: 20 }
  Layout { note_height, choices_height, locked_shown, flags_height } = fit(contents, window_height)
  expect (note_height, choices_height, locked_shown, flags_height) == given
}
