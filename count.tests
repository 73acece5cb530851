test count_for {
  :whole_script, 3  => some(Count { least: 3, most: some(3) })
  :exactly(2), 3    => some(Count { least: 2, most: some(2) })
  :at_least(2), 3   => some(Count { least: 2, most: none })
  :at_most(2), 3    => some(Count { least: 0, most: some(2) })
  :between(2, 2), 3 => some(Count { least: 2, most: some(2) })
  :between(1, 4), 3 => some(Count { least: 1, most: some(4) })
  :between(2, 1), 3 => none
  :any_number, 3    => some(Count { least: 0, most: none })
}
