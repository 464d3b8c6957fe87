test "the script's lines follow one another, a word at a time" {
  opening = script.lines[0]
  expect (opening.from, opening.to, script.lines[1].from) == (1000, 2800, 3800)
  expect opening.said_by(1300) == ("What brings", "you in today, Jo?")
  expect opening.said_by(9000) == ("What brings you in today, Jo?", "")
  expect [script.speaker_at(2799), script.speaker_at(2800), script.speaker_at(3800)]
    == [some(:trainee), none, some(:client)]
}

test "each of the sample's taps is quoted with the remark that it was for" {
  for reactions in [dana, marcus] {
    expect reactions.size == script.remarks.size
    for i, reaction in reactions {
      (_, delay) = reaction else continue
      expect quote(session(), script.remarks[i].to + delay) == script.remarks[i].text
    }
  }
}

expect quote(Session { ..session(), id: "another" }, 5000) is none
