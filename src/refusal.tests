fn counts(code: Int, text: Str, answers_recipient: Bool = true) -> Bool {
  Refusal { code, text, answers_recipient }.is_about_mailbox()
}

test "just eight status codes count, whatever the three digits and whenever they come" {
  (code, answers_recipient) = (each(550, 552, 554), each(true, false))
  var counted = List<Text>()
  for class in [2, 4, 5] {
    for subject in 0..=12 {
      for detail in 0..=120 {
        status = "{class}.{subject}.{detail}"
        if counts(code, "{status} Sorry", answers_recipient) { counted.push(status) }
      }
    }
  }

  expect counted.join(" ") == "5.1.1 5.1.2 5.1.3 5.1.6 5.1.10 5.2.1 5.2.2 5.4.4"
}

test "with no status code, only a 550, 551 or 553 to the recipient counts" {
  text = each("", "User unknown", "Relay not permitted", "See 5.1.1", "See 5.7.1")
  for code in 500..600 {
    expect counts(code, text) == [550, 551, 553].has(code)
    expect not counts(code, text, answers_recipient: false)
  }
}

test "a status code is the first line's whole first word" {
  for text in ["5.1.1", "5.1.1 a", " \t5.1.1 a", "5.1.1\ta", "5.1.1\n5.7.1 a", "5.1.1 5.7.1"] {
    expect status_code(text) == some("5.1.1")
  }

  for word in ["5.1", "5.1.", ".1.1", "5..1", "5.1.1.1", "5.1.1:", "#5.1.1", "+5.1.1", "5.1.x"] {
    expect status_code("{word} a") is none
  }

  for text in ["", " ", "a 5.1.1", "a\n5.1.1", " \n5.1.1", "５.１.１"] {
    expect status_code(text) is none
  }
}

test "any three numbers are a status code, and it has to match exactly" {
  expect not counts(550, each("5.01.1", "05.1.1", "0.0.0", "5.1.{"1".repeat(40)}"))
}

test "nothing after the first word changes the verdict" (rest: Text, answers_recipient: Bool) {
  gap = each(" ", "\t", "\n")
  expect counts(554, "5.1.1{gap}{rest}", answers_recipient)
  expect not counts(550, "5.7.1{gap}{rest}", answers_recipient)
  expect counts(550, "Sorry{gap}{rest}", answers_recipient) == answers_recipient
}
