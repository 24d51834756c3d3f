import tasks
import server/scenarios {
  Reply, TestClient, main_host, power_loss, read_file_bytes, remove_file, send_sigterm, start,
  write_file,
}
import ./scenes { answer, ask, post_job, requester, sign_up, task_ids, with_server }

test "a file is named by its contents, and outlasts a power cut" with scenarios {
  with_server(() => {
    shop = requester("shop", 1)
    file = scenes.add_file(shop, "abc")
    expect file == "ba7816bf8f01cfea414140de5dae2223b00361a396177a9cb410ff61f20015ad"
    power_loss()
    start([])
    expect shop.get("/files/{file}").body == "abc"
    expect sign_up("amina").get("/files/{file}").status() == 404
  })
}

// Asks for all but the first four bytes, as a phone does whose download of this version broke off.
fn resume(member: TestClient, url: Str, version: Str, header: Str = "if-range") -> Reply {
  member.with_header("range", "bytes=4-").with_header(header, version).get(url)
}

fn is_the_rest(reply: Reply, bytes: Str) -> Bool { reply.status() == 206 and reply.body == bytes }

test "a broken download resumes, even if the file was uploaded again" with scenarios {
  with_server(() => {
    shop = requester("shop", 1)
    file = scenes.add_file(shop, "abcdef")
    version = shop.get("/files/{file}").header("etag")
    expect scenes.add_file(shop, "abcdef") == file
    expect is_the_rest(resume(shop, "/files/{file}", version), "ef")
  })
}

test "a download resumes however often its file is uploaded, and leaves one spare" with scenarios {
  header = each("if-range", "if-match")
  with_server(() => {
    shop = requester("shop", 1)
    var versions = List<Text>()
    for _ in 0..3 {
      url = "/files/{scenes.add_file(shop, "abcdef")}"
      versions.push(shop.get(url).header("etag"))
      power_loss()
      start([])
      for version in versions {
        rest = resume(shop, url, version, header)
        expect is_the_rest(rest, "ef") and rest.header("etag") == version
      }
    }

    expect spare_count() == 1
  })
}

test "a download resumes while its file is being uploaded again" with scenarios {
  with_server(() => {
    shop = requester("shop", 1)
    url = "/files/{scenes.add_file(shop, "abcdef")}"
    version = shop.get(url).header("etag")
    (_, rest) = simulate(
      only: [],
      () => tasks.all(() => scenes.add_file(shop, "abcdef"), () => resume(shop, url, version)),
    )
    expect is_the_rest(rest, "ef")
  })
}

test "a download resumes after an answer, though two requesters uploaded its file" with scenarios {
  with_server(() => {
    for name in ["shop", "rival"] {
      shop = requester(name, 3_000)
      _ = post_job(shop, 1, 3_000, [scenes.add_file(shop, "abcdef")])
    }

    amina = sign_up("amina")
    pack = ask(amina)
    path = "/files/{pack.text_at("downloads.0.sha256")}"
    version = amina.get(path).header("etag")
    _ = answer(amina, task_ids(pack)[..1])
    expect is_the_rest(resume(amina, path, version), "ef")
  })
}

test "in any order of answers, a file can be resumed for just as long as a task needs it"
    with scenarios {
  order = each([0, 1, 2], [0, 2, 1], [1, 0, 2], [1, 2, 0], [2, 0, 1], [2, 1, 0])

  // Each file is named for the tasks that need it, and each task has its own requester.
  files = ["0", "1", "2", "01", "02", "12", "012"]
  with_server(() => {
    var hashes = Map<Text, Text>()
    for at in 0..3 {
      (shop, needs) = (requester("shop{at}", 3_000), files.filter(file => file.contains("{at}")))
      for file in needs { hashes[file] = scenes.add_file(shop, "for {file}") }
      _ = post_job(shop, 1, 3_000, needs.map(file => hashes[file]))
    }

    amina = sign_up("amina")
    ids = task_ids(ask(amina)).sorted()  // as they were posted
    versions = files.map(file => amina.get("/files/{hashes[file]}").header("etag"))
    for done, at in order {
      _ = answer(amina, [ids[at]])
      for i, file in files {
        rest = resume(amina, "/files/{hashes[file]}", versions[i])
        if order[done + 1..].any(later => file.contains("{later}")) {
          expect is_the_rest(rest, file)
        } else {
          expect rest.status() == 404
        }
      }
    }
  })
}

test "a member without a deposit can't upload" with scenarios {
  with_server(() => {
    expect sign_up("amina").post("/files", "abc", :text).text_at("error") == "no_deposit"
  })
}

test "a part of a file, or one that's compressed or in a form, is refused" with scenarios {
  (header, value, status) = each(
    ("content-range", "bytes 0-2/6", 400),
    ("upload-complete", "?0", 400),
    ("upload-complete", "?1", 201),
    ("upload-incomplete", "?1", 400),
    ("content-encoding", "gzip", 415),
    ("content-encoding", "Identity", 201),
    ("content-type", "multipart/form-data; boundary=a", 415),
  )
  with_server(() => {
    expect requester("shop", 1).with_header(header, value).post("/files", "abc", :text).status()
      == status
  })
}

test "an upload to a full disk is refused, and leaves nothing behind" with scenarios {
  free_bytes = each(0, 4_000)
  with_server(() => {
    shop = requester("shop", 1)
    main_host().edit_disk(disk => { disk.free_bytes = free_bytes })
    expect shop.post("/files", "abc".repeat(1_000), :text).status() == 507
    expect spare_count() == 0 and stored_paths(0).is_empty()
  })
}

type Damage = cut_short | deleted | changed | emptied | lost_last_byte | lengthened

// The paths of the stored files that are at least this long.
fn stored_paths(bytes: Size) -> List<Text> {
  main_host().edit_disk(disk => {
    disk.files.filter_map((path, contents) => {
      is_upload = path.contains("/blobs/") and not path.ends_with("/-kit")  // the folder's marker
      if is_upload and contents.size >= bytes { some(copy path) } else { none }
    })
  })
}

fn spare_count() -> Int {
  main_host().edit_disk(disk => disk.files.count((path, _) => path.contains("/spares/")))
}

fn spare_path(owner: TestClient, file: Str) -> Text {
  "data/spares/{owner.get("/account").text_at("member")}-{file}"
}

fn damage(path: Str, how: Damage) {
  var contents = read_file_bytes(path) else return
  match how {
    :cut_short => contents.truncate(1_000)
    :deleted => return remove_file(path)
    :changed => for edit byte in contents[
      contents.size / 2..min(contents.size / 2 + 4, contents.size)
    ] {
      byte +%= 1
    }
    :emptied => contents.clear()
    :lost_last_byte => _ = contents.pop()
    :lengthened => contents.push(0)
  }

  write_file(path, contents)
}

test "uploading a damaged file again repairs it, for a pack that was made earlier" with scenarios {
  how = each(Damage.all)
  with_server(() => {
    (shop, amina) = (requester("shop", 12_500), sign_up("amina"))
    photo = "abc".repeat(100_000)
    file = scenes.add_file(shop, photo)
    _ = post_job(shop, 5, 2_500, [file])
    expect task_ids(ask(amina, 20_000_000, 20_000_000)).size == 5

    send_sigterm()
    [path] = stored_paths(300_000) else panic("there's one file")
    damage(path, how)
    start([])
    expect shop.post("/files", photo, :text).status() == 201
    for _ in 0..2 {
      for member in [amina, shop] { expect member.get("/files/{file}").body == photo }
      start([])
    }
  })
}

test "a damaged spare isn't sent, and the stored copy is" with scenarios {
  with_server(() => {
    (shop, amina) = (requester("shop", 2_500), sign_up("amina"))
    photo = "abc".repeat(100_000)
    file = scenes.add_file(shop, photo)
    expect scenes.add_file(shop, photo) == file
    _ = post_job(shop, 1, 2_500, [file])
    expect task_ids(ask(amina)).size == 1

    spare = spare_path(shop, file)
    send_sigterm()
    damage(spare, :changed)
    expect read_file_bytes(spare) is some(damaged) and damaged != photo.bytes
    start([])
    for member in [amina, shop] { expect member.get("/files/{file}").body == photo }
  })
}

test "whatever fails, a repair that got 201 is kept" with scenarios {
  set_time_limit(120s)
  with_server(() => {
    (shop, photo) = (requester("shop", 1), "abc".repeat(1_000))
    file = scenes.add_file(shop, photo)
    for path in stored_paths(0) { damage(path, :changed) }
    replies = simulate(() => tasks.map_index(2, _ => shop.post("/files", photo, :text)))
    power_loss()
    start([])
    if replies.any(reply => reply.end is :status(201)) {
      expect shop.get("/files/{file}").body == photo
    }

    expect spare_count() <= 1
  })
}

// Each of them has uploaded the same file, and Amina holds a task of each of the others.
type Owner = shop | rival | amina
type FileStep = upload(Owner) | damage(Owner, Damage) | damage_spare(Owner, Damage) | power_cut
type FileSteps = List<FileStep> where it.size <= 6

table Length | bytes: Size {
  empty      | 0
  short      | 2_000
  long       | 140_000  // The store checks a file in pieces of 64 KiB.
}

// A member's copy. It's whole from when their upload gets 201 until it's damaged.
data Upload { owner: TestClient, path: Text = "", is_whole: Bool = false, has_spare: Bool = false }

fn Upload.damage_spare(edit self, file: Str, how: Damage) {
  damage(spare_path(@owner, file), how)
  @has_spare = false
}

fn Upload.send(edit self, contents: Str) -> Text {
  before = stored_paths(0)
  reply = @owner.with_header("idempotency-key", "the same").post("/files", contents, :text)
  expect reply.status() == 201 and reply.int_at("bytes") == contents.size
  @has_spare = not @path.is_empty()
  if stored_paths(0).first_where(path => not before.has(path)) is some(added) { @path = added }
  @is_whole = true
  reply.text_at("sha256")
}

test "a file downloads whole, and resumes, from its last upload until it's damaged" (
  steps: FileSteps,
  length: Length,
) with scenarios {
  set_time_limit(5m)
  contents = "x".repeat(length.bytes)
  with_server(() => {
    var copies = Owner.all.map(who => Upload { owner: requester(who.name, 3_000) }), file = ""
    for edit stored in copies { file = stored.send(contents) }
    for stored in copies[..2] { _ = post_job(stored.owner, 1, 3_000, [file]) }
    expect task_ids(ask(copies[2].owner)).size == 2

    url = "/files/{file}"
    for step in steps {
      match step {
        :upload(who) => {
          edit stored = copies[Int(who)]
          can_resume = stored.is_whole and who is not :amina and length is not :empty
          version = if can_resume { stored.owner.get(url).header("etag") } else { "" }
          expect stored.send(contents) == file
          if can_resume { expect resume(stored.owner, url, version).status() == 206 }
        }
        :damage(who, how) => {
          damage(copies[Int(who)].path, how)
          copies[Int(who)].damage_spare(file, how)
          copies[Int(who)].is_whole = false
        }
        :damage_spare(who, how) => copies[Int(who)].damage_spare(file, how)
        :power_cut => {
          power_loss()
          start([])
        }
      }

      for who in Owner.all {
        // Amina is sent the shop's copy, unless one of the three has been uploaded again.
        is_owed = if who is :amina {
          copies[0].is_whole or copies.any(it => it.has_spare)
        } else {
          copies[Int(who)].is_whole
        }

        if not is_owed { continue }
        reply = copies[Int(who)].owner.get(url)
        expect reply.end is :status(200) and reply.body == contents
      }
    }
  })
}

// Returns the refusal's code, or "stored".
fn try_upload(owner: TestClient, name: Str, bytes: Size) -> Text {
  reply = owner.post("/files", name.repeat(bytes), :text)
  if reply.status() == 201 { return "stored" }
  expect reply.status() == 403
  reply.text_at("error")
}

test "the operator sets how much one requester's files may total" with scenarios {
  with_server(() => {
    start(["FILE_QUOTA_BYTES=600000"])
    shop = requester("shop", 2_500)
    for name in ["a", "a", "b"] { expect try_upload(shop, name, 300_000) == "stored" }
    expect try_upload(shop, "c", 1) == "over_quota"
    file = scenes.add_file(shop, "a".repeat(300_000))
    expect try_upload(requester("rival", 1), "d", 300_000) == "stored"

    start(["FILE_QUOTA_BYTES=600001"])
    expect try_upload(shop, "c", 1) == "stored"

    start(["FILE_QUOTA_BYTES=100000"])
    expect shop.get("/files/{file}").body == "a".repeat(300_000)
    expect post_job(shop, 1, 2_500, [file]).status() == 201
    expect try_upload(shop, "e", 1) == "over_quota"
  })
}

test "two uploads can't use the same room in the quota" with scenarios {
  with_server(() => {
    start(["FILE_QUOTA_BYTES=3"])
    shop = requester("shop", 1)
    outcomes = simulate(only: [], () => tasks.map_index(2, i => try_upload(shop, "{i}", 3)))
    expect outcomes.sorted() == ["over_quota", "stored"] and spare_count() == 0
  })
}

type Small = Int where 0 <= it <= 4
type QuotaStep = upload(by_rival: Bool, bytes: Small) | set_quota(Small) | lose_every_file
type QuotaSteps = List<QuotaStep> where it.size <= 12

// There's one file of each size, so a requester's files are a set of sizes.
test "only a new file that would pass the quota is refused, and each counts once" (
  steps: QuotaSteps,
) with scenarios {
  set_time_limit(5m)
  with_server(() => {
    start(["FILE_QUOTA_BYTES=5"])
    owners = [requester("shop", 1), requester("rival", 1)]
    var quota = 5, stored = [Set<Int>(), Set<Int>()]
    for step in steps {
      match step {
        :upload(by_rival, bytes) => {
          who = if by_rival { 1 } else { 0 }
          fits = stored[who].has(bytes) or stored[who].keys().sum() + bytes <= quota
          expect try_upload(owners[who], "x", bytes) == if fits { "stored" } else { "over_quota" }
          if fits { stored[who].add(bytes) }
        }
        :set_quota(small) => {
          quota = 2 * small + 1
          start(["FILE_QUOTA_BYTES={quota}"])
        }
        :lose_every_file => for path in stored_paths(0) { damage(path, :deleted) }
      }
    }
  })
}
