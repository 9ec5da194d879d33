fn worst(screening: Size, class: Size, mentoring: Size) -> Step? {
  Delay { screening, class, mentoring }.bottleneck()
}

test worst {
  0, 0, 0 => none
  3, 2, 1 => some(:screening)
  1, 3, 2 => some(:class)
  0, 0, 1 => some(:mentoring)
  2, 2, 2 => some(:screening)
  1, 2, 2 => some(:class)
}
