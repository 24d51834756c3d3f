import server/scenarios { power_loss, start }
import ./scenes { answer, ask, post_job, requester, sign_up, task_ids, with_server }

test "a file is named by its contents, and outlasts a power cut" with scenarios {
  with_server(() => {
    shop = requester("shop", 1)
    file = scenes.add_file(shop, "abc")
    expect file == "ba7816bf8f01cfea414140de5dae2223b00361a396177a9cb410ff61f20015ad"
    power_loss()
    start([])
    expect shop.get("/files/{file}").body == "abc"
    expect sign_up("amina").get("/files/{file}").status() == 404
  })
}

test "a broken download resumes, even if the file was uploaded again" with scenarios {
  with_server(() => {
    shop = requester("shop", 1)
    file = scenes.add_file(shop, "abcdef")
    version = shop.get("/files/{file}").header("etag")
    expect scenes.add_file(shop, "abcdef") == file
    rest =
      shop.with_header("range", "bytes=4-").with_header("if-range", version).get("/files/{file}")
    expect rest.status() == 206 and rest.body == "ef"
  })
}

test "a download resumes after an answer, though two requesters uploaded its file" with scenarios {
  with_server(() => {
    for name in ["shop", "rival"] {
      shop = requester(name, 3_000)
      _ = post_job(shop, 1, 3_000, [scenes.add_file(shop, "abcdef")])
    }

    amina = sign_up("amina")
    pack = ask(amina)
    path = "/files/{pack.text_at("downloads.0.sha256")}"
    version = amina.get(path).header("etag")
    _ = answer(amina, task_ids(pack)[..1])
    rest = amina.with_header("range", "bytes=4-").with_header("if-range", version).get(path)
    expect rest.status() == 206 and rest.body == "ef"
  })
}

test "a member without a deposit can't upload" with scenarios {
  with_server(() => {
    expect sign_up("amina").post("/files", "abc", :text).text_at("error") == "no_deposit"
  })
}
