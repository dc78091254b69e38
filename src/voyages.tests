import server/scenarios { anonymous }
import ./scenes { new_planner, with_server }

with scenarios

test "a voyage needs a name of its own and a route in lower case" {
  with_server(() => {
    (ann, voyage) = (new_planner("ann"), `{"name":"Aurora 12W","route":"north-pacific"}`)
    expect anonymous().post("/voyages", voyage).status() == 401
    expect ann.post("/voyages", voyage).text_at("route") == "north-pacific"
    expect ann.post("/voyages", voyage).status() == 409
    expect ann.post("/voyages", `{"name":"Borealis 3E","route":"Suez"}`).status() == 400
    expect ann.post("/voyages", `{"name":" ","route":"suez"}`).status() == 400
  })
}
