import ./test_helpers/outlines { outline, sample }

test "a script's usual name is its speaker's" {
  expect in_empty_folder(sample()).map(script => script.file_name)
    == ["bard.txt", "marta.txt", "player.txt"]
}

test "no name leaves the folder, or shares a file with another" {
  talk = outline("../Old Tam: a\nold tam: b\nOld Tam 2: c\n???: d\n{"é".repeat(300)}: e")
  expect in_empty_folder(talk).map(script => script.file_name)
    == ["old-tam.txt", "speaker.txt", "old-tam-2.txt", "old-tam-3.txt", "{"é".repeat(50)}.txt"]
}

test "each script has one reason for its name, and a file of the user's comes before a clash" {
  anns = Script { file_name: "ann.txt", speaker: "Ann" }
  talk = outline("Ann: A.\nann: A.\nBo: B.\nbo: B.")
  choices = choose(talk, Earlier.new([anns], [anns]), name => name is "ann.txt" | "bo.txt")
  expect choices.map(choice => (choice.script.file_name, choice.reason, choice.is_new)) == [
    ("ann.txt", :usual, false),
    ("bo-2.txt", :users_file, true),
    ("ann-2.txt", :other_speaker, true),
    ("bo-3.txt", :users_file, true),
  ]
}
