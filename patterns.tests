import ./plain_alike { Options, plain_alike, plain_pattern }
import ./samples { similar_messages, texts_of }
import ./tally { tally }

fn joined(messages: [Str]) -> Text? {
  common_pattern("", tally(messages.map(message => copy message)), Joining(true))
}

test joined {
  ["can't open 'my notes.txt'", "can't open 'b.txt'"] => "can't open '*.txt'"
  ["no /out/part-007.csv", "no /out/part-017.csv"]    => "no /out/part-*.csv"
  ["user 7 in shard 2", "user 81 in shard 2"]         => "user * in shard 2"
  ["bad id 1-2", "bad id 1-3-2"]                      => "bad id 1-*"
  ["bad id 1-", "bad id 1--"]                         => "bad id 1-*"
  ["no a-1.x", "no a-11.x"]                           => "no a-*.x"
  ["no job_1_a", "no job_2_a"]                        => "no job_*_a"
  ["no 1-é.è", "no 1-è.è"]                            => "no 1-*.è"
  ["no 1…a", "no 1…b"]                                => "no *"
  ["no 'a b c'", "no 'a x c'"]                        => "no '*'"
  ["2 * 3 is odd", "2 * 4 is odd"]                    => "2 * * is odd"
  ["no a/b/1.x.y", "no a/b/2.x.y", "no a/c/3.z.y"]    => "no a/*.y"
  ["port 1 refused", "port 2 refused", "disk full"]   => none
  ["port 1 refused"]                                  => none
}

test "a pattern's start or ending stops at any ASCII punctuation, and nowhere else" {
  for mark in '!'..='~' {
    expected = if mark is '0'..='9' | 'a'..='z' | 'A'..='Z' { "no *" } else { "no 0{mark}*{mark}0" }
    expect joined(["no 0{mark}1{mark}0", "no 0{mark}2{mark}0"]) == expected
  }
}

test "the pattern of two short details agrees with a plain version" {
  messages = texts_of(["1", "-", "é"], 4).map(word => "no /{word}")
  for a in messages {
    for b in messages {
      if a != b { expect joined([a, b]) == plain_pattern([a, b]) }
    }
  }
}

test "the pattern of similar messages agrees with a plain version" (seed: u64) {
  messages = Set.of(similar_messages(seed)).keys()
  alike =
    messages.filter(message => plain_alike("", message, messages[0], Options { join_alike: true }))
  if alike.size > 1 {
    expect joined(alike.map(message => message[..])) == plain_pattern(alike)
  }

  if alike.size < messages.size { expect joined(messages.map(message => message[..])) is none }
}
