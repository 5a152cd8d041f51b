test choose_crew {
  [7, 8, 8], [7, none, none] => 8
  [7, 8, 8, 9, 5], []        => 8  // The most, though it's under half
  [none, none, none, 7], []  => 7
  [none, none], [7, 7]       => none
  [7, 8], [none, 8]          => 8  // A tie goes to the crew that has finished more,
  [8, 7], [9, 9]             => 7  // and then to the one that was added first.
}
