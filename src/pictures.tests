import codec
import sha256
import tasks
import server/scenarios { anonymous, power_loss, start, wait }
import ./helpers {
  admit, jpeg, noon, open_loan, refusal, sign_up, upload, whole_front, with_server,
}

with scenarios

test "a picture comes back as it was stated and sent, after a power failure" {
  with_server(() => {
    ann = sign_up("ann")
    loan = open_loan(ann)
    view = "face=back&x_mm=1&y_mm=2&width_mm=3&height_mm=4.5&smallest_flaw_mm=0.05"
    id = upload(ann, loan, "2027-01-05T13:00:00%2B01:00", view).text_at("id")
    power_loss()
    start([])

    shown = ann.get("{loan}/pictures/{id}")
    expect shown.text_at("taken_at") == noon(5) and shown.text_at("face") == "back"
    expect shown.json_at("area") == `{"x_mm":1.000,"y_mm":2.000,"width_mm":3.000,"height_mm":4.500}`
    expect shown.json_at("smallest_flaw_mm") == "0.050"

    file = ann.get(shown.text_at("file"))
    expect file.bytes() == jpeg("ann 2027-01-05T13:00:00%2B01:00")
    expect file.header("content-type") == "image/jpeg"
    expect shown.text_at("sha256") == codec.hex(sha256.sha256(file.bytes()))
  })
}

test "each occasion and type of file comes back as it was sent" {
  with_server(() => {
    ann = sign_up("ann")
    loan = open_loan(ann)
    for (occasion, file, media_type) in [
      ("packing", jpeg("one"), "image/jpeg"),
      ("unpacking", concat([[0x89], "PNG\r\n\u{1a}\n two"]), "image/png"),
      ("inspection", concat(["RIFF....WEBPVP8 three"]), "image/webp"),
    ] {
      path = "{loan}/pictures?{whole_front}&taken_at={noon(1)}&occasion={occasion}"
      shown = ann.get("{loan}/pictures/{ann.call_with_bytes("POST", path, file).text_at("id")}")
      expect shown.text_at("occasion") == occasion and shown.text_at("recorded.registrar") == "ann"

      sent = ann.get(shown.text_at("file"))
      expect sent.bytes() == file and sent.header("content-type") == media_type
    }
  })
}

test "a picture can't be replaced or removed, even by reusing its idempotency key" {
  with_server(() => {
    ann = sign_up("ann")
    loan = open_loan(ann)
    keyed = ann.with_header("idempotency-key", "k")
    picture = "{loan}/pictures/{upload(keyed, loan, noon(1)).text_at("id")}"
    for method in ["PUT", "POST", "PATCH", "DELETE"] {
      for path in [picture, "{picture}/file"] {
        expect ann.call_with_bytes(method, path, jpeg("forged")).status() == 405
      }
    }

    expect refusal(upload(keyed, loan, noon(2))) == "409 key_reused"
    expect ann.get("{picture}/file").bytes() == jpeg("ann {noon(1)}")
  })
}

test "a picture is still there a year after a refused upload of the same bytes" {
  with_server(() => {
    ann = sign_up("ann")
    loan = open_loan(ann)
    keyed = ann.with_header("idempotency-key", "k")
    file = upload(ann, loan, noon(1)).text_at("file")
    expect upload(keyed, loan, noon(2)).status() == 201
    expect refusal(upload(keyed, loan, noon(1))) == "409 key_reused"
    wait(365 * 24h)
    power_loss()
    start([])

    login = anonymous().post("/login", "name=ann&password=ann+password", :form)
    expect scenarios.as_user("ann").with_login(login).get(file).bytes() == jpeg("ann {noon(1)}")
  })
}

test "an upload is refused unless it's a picture, with a complete and possible statement" {
  with_server(() => {
    ann = sign_up("ann")
    loan = open_loan(ann)
    for (from, to, expected) in [
      ("front", "Front", "422 unknown_face"),
      ("x_mm=0", "x_mm=0.001", "422 off_face"),
      ("y_mm=0", "y_mm=0.001", "422 off_face"),
      ("&smallest_flaw_mm=0.2", "", "400 bad_request"),
      ("flaw_mm=0.2", "flaw_mm=0", "400 bad_request"),
      ("flaw_mm=0.2", "flaw_mm=0.2004", "400 bad_request"),
    ] {
      expect refusal(upload(ann, loan, noon(1), whole_front.replace(from, to))) == expected
    }

    expect refusal(upload(ann, loan, "2027-03-01T09:10:00Z")) == "422 in_future"
    path = "{loan}/pictures?{whole_front}&taken_at={noon(1)}&occasion=packing"
    expect refusal(ann.call_with_bytes("POST", path, "<html></html>")) == "415 bad_type"
    expect ann.get("{loan}/pictures").int_at("items.size") == 0

    // A camera's clock may be a little fast.
    expect upload(ann, loan, "2027-03-01T09:04:00Z").status() == 201
  })
}

test "an upload that's still arriving when its registrar is removed isn't saved" {
  with_server(() => {
    (ann, bob) = (sign_up("ann"), sign_up("bob").with_slow_body(10s))
    loan = open_loan(ann)
    seat = admit(ann, loan, "bob")
    expect upload(bob, loan, noon(1)).status() == 201

    (uploaded, removed) = tasks.all(
      () => upload(bob, loan, noon(2)),
      () => {
        wait(5s)
        ann.delete(seat)
      },
    )

    expect uploaded.status() == 404 and removed.status() == 204
    expect ann.get("{loan}/pictures").int_at("items.size") == 1
  })
}

test "whatever fails, an acknowledged picture is kept and a retry doesn't save it twice" {
  with_server(() => {
    ann = sign_up("ann")
    loan = open_loan(ann)
    clients = [ann.with_header("idempotency-key", "a"), ann.with_header("idempotency-key", "b")]
    replies = simulate(() => tasks.map_index(2, i => upload(clients[i], loan, noon(i + 1))))
    for i, reply in replies {
      if reply.end is :status(201) {
        expect ann.get(reply.text_at("file")).bytes() == jpeg("ann {noon(i + 1)}")
      }
    }

    for i, client in clients { expect upload(client, loan, noon(i + 1)).status() == 201 }
    expect ann.get("{loan}/pictures").int_at("items.size") == 2
  })
}
