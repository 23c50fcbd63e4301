import server/scenarios { anonymous }
import ./samples { checksum }
import ./scenes { operator, tester_of, upload_public, with_server }

with scenarios

test "only an operator changes the public collection, and it costs clients nothing" {
  with_server(() => {
    acme = tester_of("acme")
    expect upload_public("jdk.msi", "a public build").status() == 201
    expect acme.call_with_bytes("PUT", "/public/jdk.msi", "malware").status() == 403
    expect acme.delete("/public/jdk.msi").status() == 403
    expect acme.delete("/files/jdk.msi").status() == 404
    expect anonymous().get("/public").status() == 401

    expect acme.get("/public").text_at("items.0.sha256") == checksum("a public build")
    expect acme.get("/files/jdk.msi/content").status() == 404
    expect acme.get("/usage").int_at("bytes") == 0

    expect operator().delete("/public/jdk.msi").status() == 204
    expect acme.get("/public").int_at("items.size") == 0
  })
}
