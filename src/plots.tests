fn dirty() -> Plot {
  Plot { x: 0, y: 0, zone_id: 1, finished_by: none, inspection_id: none, is_approved: false }
}

fn done() -> Plot { Plot { ..dirty(), finished_by: 1 } }
fn passed(id: Int) -> Plot { Plot { ..done(), inspection_id: id, is_approved: true } }
fn failed(id: Int) -> Plot { Plot { ..dirty(), inspection_id: id } }

test state_of {
  [passed(1), passed(2)] => :approved
  [passed(1), done()]    => :finished
  [passed(1), dirty()]   => :in_progress
  [passed(1), failed(2)] => :in_progress
}

expect standing_inspections([passed(1), passed(2), passed(1)]) == Set.of([1, 2])
expect standing_inspections([passed(1), done()]).is_empty()
expect standing_inspections([passed(1), failed(2)]) == Set.of([2])
