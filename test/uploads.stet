// Has the built server store the largest files up to the default quota, and then a higher one.
import exec
import web
import ./steps

fn check_upload(shop: web.Client, contents: Str, status: u16) {
  call = web.Request { method: "POST", body: :bytes("application/octet-stream", contents) }
  if shop.send("/files", call).status() != some(status) {
    panic("an upload of {contents.size} bytes didn't get {status}")
  }
}

fn largest(number: Int) -> Text { number.zero_pad(10).repeat(10_000_000) }

fn main() {
  var server = steps.start()
  shop = steps.funded_shop()
  for number in 0..10 { check_upload(shop, largest(number), 201) }
  check_upload(shop, "x".repeat(73_741_825), 403)  // a byte over 1 GiB

  _ = exec.stop(server, :kill, 0s)
  server = steps.start([exec.Variable { name: "FILE_QUOTA_BYTES", value: "1200000000" }])
  for number in 10..12 { check_upload(shop, largest(number), 201) }
  check_upload(shop, "x", 403)
  again = steps.upload(shop, largest(0))
  if shop.request("/files/{again}", web.Request { max_body: 100_000_000 }).body
      != largest(0).bytes {
    panic("a file that was uploaded again didn't download whole")
  }

  _ = exec.stop(server, :kill, 0s)
}
