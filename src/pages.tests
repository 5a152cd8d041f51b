// The lists that come in pages.
import keys
import server/scenarios { Reply }
import ./scenes {
  fail_inspection, finish_area, give_zone, hire_crew, ids_in, lay_out, log, manager, pass,
  server_keys, split_columns, with_server,
}

with scenarios, Keys, keys.KeyChecks = server_keys()

fn page_after(page: Reply, path: Str) -> Reply {
  manager().get("{path}&after={page.text_at("next")}")
}

// Follows `next` to the end of a list, and returns the ids on each page.
fn pages(path: Str) -> List<List<Int>> {
  var page = manager().get(path), found = List<List<Int>>()
  loop {
    found.push(ids_in(page))
    if not page.body.contains(`"next":"`) { return found }
    page = page_after(page, path)
  }
}

test "the pages of each list have every row once, in order" {
  with_server(() => {
    zone = lay_out(1, 1)
    for name in ["E", "D", "C", "B"] { _ = hire_crew(name) }
    for _ in 0..5 {
      _ = log(manager(), 0, 0)
      _ = fail_inspection(zone)
    }

    for list in ["/accounts", "/reports", "/inspections"] {
      expect pages("{list}?limit=2") == [[1, 2], [3, 4], [5]]
      expect manager().get("{list}?after=nonsense").status() == 400
    }

    expect pages("/crews?limit=2") == [[1, 2], [3, 4]]
  })
}

test "a page has 200 rows at most" {
  with_server(() => {
    _ = lay_out(1, 1)
    for _ in 0..201 { _ = log(manager(), 0, 0) }
    expect pages("/reports?status=open").map(page => page.size) == [200, 1]
    expect manager().get("/reports?limit=201").status() == 400
    expect manager().get("/reports?limit=0").status() == 400
  })
}

test "a later page keeps its filter, and misses nothing when reports close or are redrawn" {
  with_server(() => {
    zone = lay_out(2, 1)
    for _ in 0..4 {
      _ = log(manager(), 0, 0, :gas)
      _ = log(manager(), 1, 0)
    }

    path = "/reports?kind=hazard&status=open&limit=2"
    first = manager().get(path)
    expect ids_in(first) == [1, 3]

    for id in [1, 3] { _ = manager().post("/reports/{id}/dismiss", "") }
    (left, _) = split_columns(zone, 0, 1, 1)
    second = page_after(first, path)
    expect ids_in(second) == [5, 7] and second.int_at("items.0.zone_id") == left
  })
}

test "an inspection on a later page says what it stands for" {
  with_server(() => {
    (whole, red) = (lay_out(2, 1), hire_crew("Red"))
    give_zone(whole, red)
    _ = finish_area(red, 0, 0, 2, 1)
    (left, right) = split_columns(whole, 0, 1, 1)
    for zone in [left, right] { _ = pass(zone) }

    path = "/inspections?limit=1"
    expect page_after(manager().get(path), path).json_at("items.0.stands_for") == "[{right}]"
  })
}
