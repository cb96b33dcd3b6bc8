// A reviewer's note on one check, and the form that writes it.
import locale
import ../desk
import ../rules/checks { Check, CheckId }
import ../work/notes { Note, Remark }
import ../work/renaming { Renaming }
import ./leaving { guard_typing }

// A reviewer types her name once, for all her notes and her sign-off.
var reviewer = ""

// A note that's half written is kept while she looks at a figure or another panel.
var unsaved = Map<CheckId, Text>()

task guard {
  run while desk.findings.any(check => @unsaved.get(check.id())?.is_blank() == false)

  await guard_typing()
}

// It goes along with a rename too, and a copy stays behind in case that's undone.
pub fn follow(renaming: Renaming) {
  var moved = Map<CheckId, Text>()
  for id, text in @unsaved {
    to = renaming.of_id(id) else continue
    moved[to] = if moved.get(to) is some(other) { "{other}\n\n{text}" } else { text }
    if to != id { moved[id] = text }
  }

  @unsaved = moved
}

pub fn can_remark(text: Str) -> Bool { not @reviewer.is_blank() and not text.is_blank() }

pub fn remark_now(text: Str) -> Remark {
  Remark { reviewer: @reviewer.trim(), text: text.trim(), at: Clock.now() }
}

pub view RemarkFields(label: Str, text: Str, on.text: Text, takes_focus: Bool = false) {
  <label>
    {label} <textarea autofocus={takes_focus} value={text} on.input={on.text(value)}></textarea>
  </label>
  <label>"Reviewer’s name" <input autocomplete="name" value={edit @reviewer}/></label>
}

pub view Quote(remark: Remark) {
  <blockquote>
    <p>{remark.text}</p>
    <small>"{remark.reviewer}, {locale.date_time(remark.at)}"</small>
  </blockquote>
}

pub view NoteBox(check: Check) {
  var has_just_begun = false
  live note = desk.paper.notes.get(check.id())

  fn write(text: Str) { @unsaved[check.id()] = text }
  fn close() { _ = @unsaved.swap_remove(check.id()) }

  fn begin() {
    @has_just_begun = true
    write(@note?.remark.text else "")
  }

  fn save(text: Str) {
    (id, written) = (check.id(), Note(check, remark_now(text)))
    desk.change(paper => paper.notes[id] = copy written)
    close()
  }

  fn delete() {
    id = check.id()
    desk.change(paper => _ = paper.notes.swap_remove(id))
  }

  if @unsaved.get(check.id()) is some(text) {
    <form class="inset" aria-label="Note" on.submit={save(text)}>
      <RemarkFields
        label="Note on this check"
        text={text}
        on.text={write(value)}
        takes_focus={@has_just_begun}
      />
      <div class="row">
        <button class="primary small" disabled={not can_remark(text)}>"Save the note"</button>
        <button type="button" class="ghost small" on.click={close()}>"Cancel"</button>
      </div>
    </form>
  } else if @note is some(note) {
    <Quote remark={note.remark}/>
    if not note.is_current(check) {
      <p class="warning">"The figures have changed since this note, so it no longer counts."</p>
    }
    <div class="row">
      <button class="small" on.click={begin()}>"Edit the note"</button>
      <button class="ghost small" on.click={delete()}>"Delete the note"</button>
    </div>
  } else {
    <div><button class="small" on.click={begin()}>"Add a reviewer’s note"</button></div>
  }
}
