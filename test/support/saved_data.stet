// Helpers for the scripts that start the built server on saved files.
import io
import ./server { Person }

// Puts these files where the server will look for its data.
pub fn unpack(files: [(Str, [u8])]) {
  io.make_folders("data")
  for (name, bytes) in files { io.save("data/{name}", bytes) }
}

// Returns the path of one of the reader's investigations, by its position in their list.
pub fn story_path(reader: Person, at: Int = 0) -> Url {
  "/investigations/{reader.get("/investigations").at("investigations").item(at).at("id").text()}"
}

// Returns the path of each claim, in the order of the script.
pub fn claim_paths(reader: Person, story: Url) -> List<Url> {
  var paths = List<Url>()
  script = reader.get(story)
  for sentence in script.at("sentences").items() {
    for made in sentence.at("claims").items() {
      paths.push("{story}/claims/{made.at("id").text()}")
    }
  }

  paths
}

pub data MayAir { sentences: List<Text>, held: Int }

pub fn may_air(reader: Person, story: Url) -> MayAir {
  list = reader.get("{story}/may-air")
  sentences = list.at("sentences").items().map(it => copy it.at("text").text())
  MayAir { sentences, held: list.at("held").int() }
}

pub fn check_on_air(reader: Person, story: Url, sentences: [Text], held: Int) {
  if may_air(reader, story) != MayAir { sentences, held } { panic("the wrong ones may air") }
}
