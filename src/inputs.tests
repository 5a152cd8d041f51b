import json
import keys
import server/scenarios { Reply }
import ./scenes { manager, server_keys, three_zones, with_server }

with scenarios, Keys, keys.KeyChecks = server_keys()

fn log_with_note(note: Str) -> Reply {
  body = json.object().put("x", 0).put("y", 0).put("kind", "litter").put("note", note).finish()
  manager().post("/reports", body)
}

fn add_crew(name: Str) -> Reply {
  manager().post("/crews", json.object().put("name", name).finish())
}

test "the limits on notes and names count characters, and not bytes" {
  with_server(() => {
    _ = three_zones()
    expect log_with_note("é".repeat(2_000)).status() == 201
    expect manager().get("/reports/1").text_at("note") == "é".repeat(2_000)
    long_note = log_with_note("é".repeat(2_001))
    expect long_note.status() == 400 and long_note.text_at("field") == "note"

    expect add_crew("é".repeat(100)).status() == 201
    long_name = add_crew("é".repeat(101))
    expect long_name.status() == 400 and long_name.text_at("field") == "name"
  })
}
