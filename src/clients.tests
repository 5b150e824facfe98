// Helpers for the tests that call the server.
import server/scenarios { TestClient, anonymous, as_user }

pub fn sign_up(name: Str) -> TestClient {
  as_user(name).with_login(anonymous().post("/join", "name={name}&password={name}+password", :form))
}

pub fn log_in(name: Str) -> TestClient {
  as_user(name)
    .with_login(anonymous().post("/login", "name={name}&password={name}+password", :form))
}

// A band as its arranger uses it. `path` is the start of its routes.
pub data TestBand { arranger: TestClient, path: Text }

pub fn new_band(arranger_name: Str) -> TestBand {
  arranger = sign_up(arranger_name)
  id = arranger.post("/bands", "\{\"title\":\"{arranger_name} band\"}").text_at("id")
  TestBand { arranger, path: "/bands/{id}" }
}
