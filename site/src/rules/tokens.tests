import ./helpers { address }

fn ann() -> Token { :address(address("ann@firm.com")) }

expect plain_text("“O’Neil”\u{a0}<\u{200b}a>\tÉ") == "\"O'Neil\" <a>\tÉ"
expect plain_text("a，b、c；d") == "a,b,c;d"

expect tokenize("") == []

expect tokenize(`To: "Lee, Ann" <ANN@Firm.com>;`)
  == [:word("To"), :colon, :quoted("Lee, Ann"), ann(), :semicolon]

expect tokenize("|Ann|ann@firm.com|") == [:word("Ann"), ann()]
expect read_exactly("Ann@Firm.com") == address("ann@firm.com")
expect tokenize("'ann@firm.com', ann@firm.com.") == [ann(), :comma, ann()]
expect tokenize("Ann [MailTo:ann@firm.com] <mailto:ann@firm.com>") == [:word("Ann"), ann()]
expect tokenize(`"Ann \"Nan\" Lee"`) == [:quoted(`Ann "Nan" Lee`)]

test "words in round brackets are a note, unless the brackets hold more than words" {
  expect tokenize(`Ann (Sales, "East" (old))`) == [:word("Ann"), :note("Sales, East (old)")]
  expect tokenize("(Ann ann@firm.com) (ann@firm.com)") == [:word("Ann"), ann()]
  expect tokenize("(Ann; Bo) () Cy) (Di")
    == [:word("Ann"), :semicolon, :word("Bo"), :word("Cy"), :word("Di")]
}

test "a damaged address isn't read as somebody else's" {
  expect tokenize("<ann lee@firm.com>") == [:bad_address("ann lee@firm.com")]
  expect tokenize("<ann,lee@firm.com>") == [:bad_address("ann,lee@firm.com")]
  expect tokenize("<ann|lee@firm.com>") == [:bad_address("ann|lee@firm.com")]
  expect tokenize("zoë@firm.com") == [:bad_address("zoë@firm.com")]
  expect tokenize("ann@firm") == [:bad_address("ann@firm")]
}

test "a missing quotation mark hides no address" {
  expect tokenize(`"Ann <ann@firm.com>, "Bo"`) == [:word("Ann"), ann(), :comma, :quoted("Bo")]
}

test "any line can be read" (line: Text) { expect tokenize(line).size <= line.size }
