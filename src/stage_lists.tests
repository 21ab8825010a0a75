// Writes lists of stages for the tests. It shares no type with the reader, and allows any mistake.
import json { Json }

pub data Listed {
  name: Text,
  inputs: List<Text> = [],
  outputs: List<Text> = [],
  generated: List<Text> = [],
  from: List<Text> = [],
  run: Text? = none,
}

data Listing is Json { stages: List<Listed>, ignore: List<Text> }

pub fn list_of(stages: [Listed], ignore: [Text] = []) -> Text {
  json.encode(Listing { stages, ignore })
}
