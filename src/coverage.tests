test choose_crew {
  [7, 8, 8]             => 8
  [7, 8, 8, 9, 5]       => 8  // The most, though it's under half
  [none, none, none, 7] => 7
  [none, none]          => none
  [8, 7]                => 7  // A tie goes to the crew that was added first.
}
