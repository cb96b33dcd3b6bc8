// The selected number and its tag.
import ../desk
import ../selection
import ./tag_form { TagForm }

pub view TagPanel() {
  if selection.at is some(at) and desk.numbers.get(at) is some(spot) {
    saved = desk.paper.tags.get(at)
    <TagForm key={(at, spot.number.text, saved)} spot={spot} saved={saved}/>
  } else {
    <p class="empty">"Select any number in the draft to say what it means."</p>
  }
}
