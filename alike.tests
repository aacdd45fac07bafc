import ./plain_alike { Options, plain_alike }
import ./samples { similar_messages, texts_of }

fn details_in(message: Str) -> Text { Joining(true).split("", message).details.join("|") }

test details_in {
  "user 7 not found in shard x2" => "7|x2"
  `can't open /tmp or C:\tmp`    => `/tmp|C:\tmp`
  "no 'my notes'.txt, sorry"     => "'my notes'.txt,"
  "no \"it's\" or `a\nb` or ''"  => "\"it's\"|`a\nb`|''"
  "no 'a'b'c d'"                 => "'a'b'c"
  `no 'a b" c`                   => ""
  "no 'a1 b"                     => "'a1"
  `no "a\" b" c`                 => `"a\"`
  "no ('a b')"                   => ""
  "no 1\t2\n3\r4\u{a0}5"         => "1|2|3\r4\u{a0}5"
  "no ٣"                         => ""
}

fn are_alike(a: Str, b: Str) -> Bool {
  Joining(true).split("", a).shape == Joining(true).split("", b).shape
}

test are_alike {
  "port 80 refused", "port 8080 refused"     => true
  "no 7", "no 'my notes'"                    => true
  "user ann not found", "user bob not found" => false
  "user 7 not found", "user x not found"     => false
  "took 5 ms", "took  5 ms"                  => false
  "took 5 ms", "took\t5 ms"                  => false
  "took 5", "took 5 6"                       => false
  "took 5", "took "                          => false
  "404", "500"                               => false
  " 404 1\n", " 500 1\n"                     => false
  "404", "404"                               => true
  "'id'", "'name'"                           => false
  "bad 'a b", "bad 'c b"                     => false
}

test "messages with different codes are never alike" {
  joining = Joining(true)
  expect joining.split("NET", "port 80").shape != joining.split("", "port 80").shape
}

test "with an exempt code, or without joining, only equal messages are alike" {
  (joining, code) = each(
    (Joining(true, ["DNS", "HTTP"]), "HTTP"),
    (Joining(true, [""]), ""),
    (Joining(false), "EXIT"),
  )

  expect joining.split(code, "status 404").shape != joining.split(code, "status 500").shape
  expect joining.split(code, "status 404").shape == joining.split(code, "status 404").shape
}

fn agrees_with_plain(messages: [Text]) -> Bool {
  options = Options { join_alike: true }
  messages.all(a => messages.all(b => are_alike(a, b) == plain_alike("", a, b, options)))
}

test "short messages are alike if a plain version says so" {
  expect agrees_with_plain(texts_of(["a ", " ", "1", "'"], 4))
}

test "similar messages are alike if a plain version says so" (seed: u64) {
  expect agrees_with_plain(similar_messages(seed))
}
