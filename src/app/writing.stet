// Adding and rewriting lines: the form, and aiming a jump.
part of app

// Where a line that's being written will go. The first line of all has no place, nor has an event.
pub type Destination = new(Place?) | existing(Size)

pub data Draft { destination: Destination, form: Form, starts_at_text: Bool, mistake: Text = "" }

// Opens the form for a new line on this side of the selected one.
pub fn App.start_line(edit self, side: Side, kind: Kind) {
  place = @place_for_new_line(side) catch refusal { return @notice.add(explain(refusal)) }
  form = Form { kind, speaker: @last_speaker() else "" }
  starts_at_text = kind is :reply or not form.speaker.is_empty()
  @mode = :typing(Draft { destination: :new(place), form, starts_at_text })
}

pub fn App.start_event(edit self) {
  @mode =
    :typing(Draft { destination: :new(none), form: Form { kind: :event }, starts_at_text: true })
}

// Checks the place now, so that nobody types a line that will be refused.
fn App.place_for_new_line(self, side: Side) -> Place? {
  selected = try @selected()
  if side is :after and selected.is_event() {
    // This is the nearest that a line can go, and the only place if there are no others.
    return Place { side: :before, row: @talk.lines.count(line => not line.is_event()) }
  }

  place = Place { side, row: @cursor }
  @talk.check_place(place)
  place
}

// The speaker of the nearest speech at or above the selection.
fn App.last_speaker(self) -> Text? {
  nearest = try @talk.lines.first_items(@cursor + 1).last_where(line => line.is_speech())
  if nearest.content is :speech(speech) { speech.speaker } else { none }
}

pub fn App.start_editing(edit self) {
  destination = Destination.existing(@cursor)
  if Form.of(@talk.lines[@cursor].content.value) is some(form) {
    @mode = :typing(Draft { destination, form, starts_at_text: true })
  } else {
    @mode = :aiming(destination)
    @follow_jump()
  }
}

pub fn App.accept_draft(edit self) {
  :typing(draft) = edit @mode else return
  content = draft.form.content(@talk.flag_names()) catch mistake {
    draft.mistake = mistake.message
    return
  }

  @write(copy draft.destination, content)
}

fn App.write(edit self, destination: Destination, content: Content) {
  // A line that wasn't there before has a number that no version has had.
  claim every each in @talk.lines {
    each.id >= old @talk.next_id or any earlier in old @talk.lines { earlier.id == each.id }
  }

  @apply((edit talk) => match destination {
    :new(place) => talk.add(place, content)
    :existing(row) => {
      talk.rewrite(row, content)
      row
    }
  })
}

pub fn App.start_jump(edit self) {
  place = @place_for_new_line(:inside) catch refusal { return @notice.add(explain(refusal)) }
  @mode = :aiming(:new(place))
}

// Makes the jump go to the selected line.
pub fn App.aim(edit self, destination: Destination) {
  @write(destination, :jump(Jump { target: @talk.lines[@cursor].id }))
}
