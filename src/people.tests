import server/scenarios { TestClient, anonymous, checkpoint }
import ./account { address_of, mailed_code, signed_in }
import ./main { play }
import ./reset

// Someone in a scene, who is signed in.
pub data Actor { id: Text, client: TestClient }

// Has the registrar invite someone, who accepts.
pub fn enroll(registrar: TestClient, details: Details) -> Actor {
  since = checkpoint()
  id = registrar.send(Server.people.invite(address_of(details.name), details))
  anonymous().send(Server.reset.set_password(mailed_code(details.name, since), "a-password"))
  Actor { id, client: signed_in(details.name) }
}

test "only a registrar invites people, and each address only once" with scenarios {
  play(() => {
    registrar = signed_in("registrar")
    cal = enroll(registrar, Details { name: "Cal Rivera", kind: :coach })
    expect cal.client.send(Server.account.me()).kind is :coach

    maya = Details { name: "Maya Okafor", kind: :player }
    expect cal.client.send(Server.people.invite("maya@example.com", maya)) fails e
      and e.kind is :forbidden
    _ = registrar.send(Server.people.invite("maya@example.com", maya))
    expect registrar.send(Server.people.invite("MAYA@example.com", maya)) fails e
      and e.message == "Someone on the roster already has that address."
  })
}
