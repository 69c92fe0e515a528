import ./conversation { Place }
import ./script_names { in_empty_folder }
import ./test_helpers/outlines { Sketch, outline, sample, sketched }

test "a script has its speaker's lines, with their cues and tags" {
  expect texts_by_speaker(sample())["Marta"] == """
    Parley script for Marta
    This file is rewritten at each save.

        after #3 Marta: Old Tam went missing.
    #1 What will it be?

        after #2 Player: An ale.
    #3 Old Tam went missing.
        reveals Tam

        after #5 Player: Any work?
    #6 Find him.

    """
}

test "a line keeps its cue when its branch is moved" {
  var talk = sample()
  _ = talk.move(4, Place { side: :before, row: 1 })
  expect texts_by_speaker(talk)["Bard"].lines()[2..]
    == ["", "    after #7 Player: Where did Tam go?", "#8 To the mill."]
}

test "every spoken line is in its speaker's script, once" (sketches: List<Sketch>) {
  talk = sketched(sketches)
  (scripts, texts) = (in_empty_folder(talk), texts_by_speaker(talk))
  for each in talk.lines {
    (speaker, text): (Str, Str) = match each.content {
      :speech(speech) => (speech.speaker, speech.text)
      :reply(reply) => ("Player", reply.text)
      :jump(_) | :event(_) => continue
    }

    for script in scripts {
      is_theirs = script.file_name == "{speaker.lower_ascii()}.txt"
      count = texts[script.speaker].lines().count(row => row == "#{each.id} {text}")
      expect count == if is_theirs { 1 } else { 0 }
    }

    expect scripts.any(script => script.file_name == "{speaker.lower_ascii()}.txt")
  }
}

test "an event is in no script, and makes none" {
  (plain, eventful) = (outline("A: Hello."), outline("A: Hello.\n* It rains | sets wet"))
  expect in_empty_folder(eventful) == in_empty_folder(plain)
  expect texts_by_speaker(eventful) == texts_by_speaker(plain)
}
