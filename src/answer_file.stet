// Keeps the answers in a JSON file, without overwriting anyone else's changes to it.
import io
import json
import ./answers { Answers }
import ./plain_file

pub type AnswerFile {
  pub readonly saved: Answers,
  // What the file held when it was last read, or none if it was missing.
  seen: List<u8>?,
  // A save that fails may still have taken effect, and then it mustn't pass for someone else's.
  in_doubt: List<u8>? = none,
  // Whether `save` found that the file no longer holds what was seen.
  is_stale: Bool = false,
}

type ChangedElsewhere {}

ChangedElsewhere is Shown {
  fn text(self) -> LogLine { "the file was changed by someone else since it was opened" }
}

// A missing file is a new agreement.
pub fn AnswerFile.load(path: Path) -> AnswerFile {
  contents = plain_file.read(path) else return AnswerFile { saved: Answers {}, seen: none }
  AnswerFile { saved: json.decode_saved<Answers>(contents), seen: contents }
}

pub fn AnswerFile.holds(self, given: Answers) -> Bool {
  not @is_stale and @in_doubt is none and @saved == given
}

pub fn AnswerFile.save(edit self, path: Path, given: Answers) {
  claim never uses files except [files.read, io.update]
  claim before io.update(updated) { updated == path }
  claim before io.read(read) {
    any io.stat(checked) returned found { checked == read and found?.kind is none | some(:file) }
  }

  // It only skips the write if these are the answers that it last read or wrote.
  claim if succeeds {
    @saved == given and ((old self).holds(given) or io.update(path) returned _)
  }

  // It never goes by memory alone. If it doesn't write, it has just found the file as it was.
  claim if succeeds {
    io.update(path) returned _
      or (any io.read(read) returned found { read == path and @seen == found })
      or any io.read(read) failed problem {
        read == path and problem.reason is :missing and @seen is none
      }
  }

  claim if fails { @saved == old @saved }

  if @holds(given) {
    if plain_file.read(path) == @seen { return }
    @is_stale = true
  }

  contents = encode(given).into_bytes()
  io.update(path, wait: 2s, found => {
    is_ours = found == @seen or (found is not none and found == @in_doubt)
    if not is_ours { fail ChangedElsewhere {} }
    @seen = found
    @in_doubt = contents
    contents
  })

  self = AnswerFile { saved: given, seen: contents }
}

pub fn encode(given: Answers) -> Text { json.pretty(json.encode(given)) + "\n" }
