import system { FakeDisk }

with Fs, Disk, FileInfo, FileControl = FakeDisk.new()

fn fee(typed: Str) -> Answers { Answers { typed: Map.of_pairs([("fee", typed)]) } }

test "any answers read back as they were" (given: Answers) {
  expect json.decode_saved<Answers>(encode(given)) == given
}

test "whichever saves fail, the file stays whole and the next save works" {
  var file = AnswerFile.load("a.json")
  file.save("a.json", fee("1"))
  simulate(
    () => for typed in ["2", "3"] {
      file.save("a.json", fee(typed)) catch _ {}
    }
  )
  expect ["1", "2", "3"].has(AnswerFile.load("a.json").saved.typed_for("fee"))

  file.save("a.json", fee("1"))
  expect AnswerFile.load("a.json").saved == fee("1")
}
