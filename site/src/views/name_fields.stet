// What the forms share for typing or picking a name.
import text_search
import widgets/combobox { Combobox, Option }
import ../desk
import ../rules/facts { segment_label }

const max_options = 50

pub fn matching(names: [Text], typed: Str) -> List<Text> {
  var found = names.filter(name => text_search.contains(name, typed.trim()))
  found.truncate(max_options)
  found
}

pub fn as_options(names: [Text]) -> List<Option> {
  names.map(name => Option { value: name, label: name })
}

// A blank is the whole group. While it holds a known name, its list has all the others too.
pub view SegmentField(caption: Str, edit text: Text, ...label) {
  live names = [segment_label(none)] + desk.segments.map(name => "{name}")

  <label ...>
    {caption}
    <Combobox
      placeholder={segment_label(none)}
      text={@text}
      options={matching(@names, if @names.has(@text) { "" } else { @text })}
      no_options=""
      on.input={@text = value}
      on.pick={@text = value}
    >
      view row(name) { "{name}" }
    </Combobox>
  </label>
}
