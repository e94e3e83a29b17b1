// How a scene gets someone an account, and signs them in.
import test_tabs { BrowserTab }
import server/scenarios {
  Checkpoint, Reply, TestClient, anonymous, as_user, becomes_true, checkpoint, last_as_reply,
}
import ../share/joining { anyone_may_join }
import ./account
import ./people
import ./reset
import ./roles { Role }

pub fn address_of(name: Str) -> Text { "{name.lower_ascii()}@example.com" }

// The settings in `play` add an admin, who is `signed_in("admin")`.
pub fn signed_in(name: Str) -> TestClient {
  signing_in = Server.account.sign_in(address_of(name), "a-password")
  as_user(name).with_login(anonymous().post_call(signing_in))
}

// Returns someone whom the director has invited, and their account's id.
pub fn invited(name: Str, role: Role = :dancer) -> (TestClient, Text) {
  (admin, since) = (signed_in("admin"), checkpoint())
  admin.send(Server.people.invite(name, address_of(name), role))
  anonymous().send(Server.reset.set_password(mailed_code(name, since), "a-password"))
  (signed_in(name), id_of(admin, name))
}

pub fn id_of(staff: TestClient, name: Str) -> Text { id_at(staff, address_of(name)) }

pub fn id_at(staff: TestClient, address: Str) -> Text {
  everyone = staff.send(Server.people.list())
  copy (everyone.first_where(it => it.email == address) else panic("not listed")).id
}

pub fn joined(name: Str) -> TestClient {
  if not anyone_may_join { return invited(name).0 }
  joined_at(name, address_of(name))
}

pub fn joined_at(name: Str, address: Str) -> TestClient {
  since = checkpoint()
  _ = post_join(name, none, address)
  as_user(name).with_login(post_join(name, code_mailed_to(address, since), address))
}

pub fn post_join(name: Str, code: Text?, address: Str) -> Reply {
  anonymous().post_call(Server.account.join(name, address, "a-password", code))
}

pub fn mailed_code(name: Str, since: Checkpoint) -> Text { code_mailed_to(address_of(name), since) }

// Returns the code in the newest mail to them, which starts with that or with a link that ends in
// it.
fn code_mailed_to(address: Str, since: Checkpoint) -> Text {
  to_them: Text = "MAIL {address}"
  expect becomes_true(20s, () => not since.outgoing_calls(to_them).is_empty())
  line = copy last_as_reply(since.outgoing_calls(to_them)).body.lines()[0]
  Text(line.cut('#').1 else line)
}

pub fn join_by_form(tab: BrowserTab, name: Str) {
  if not anyone_may_join {
    _ = invited(name)
    return sign_in_by_form(tab, name, "a-password")
  }

  tab.click("Create an account")
  tab.type("Email", address_of(name))
  tab.type("Name", name)
  tab.type("Password", "a-password")
  since = checkpoint()
  tab.click("Join")
  tab.type("Code", mailed_code(name, since))
  tab.click("Join")
}

pub fn sign_in_by_form(tab: BrowserTab, name: Str, password: Str) {
  tab.type("Email", address_of(name))
  tab.type("Password", password)
  tab.click("Sign in")
}
