// Entries from a puzzle's diary, each with its time. The notebook and the report both show them.
import ../diary
import ../wording { clock }

pub view DiaryList(entries: [diary.Entry]) {
  if entries.is_empty() { return }
  <ol class="diary">
    for i, entry in entries key i {
      <li class="is-{entry.kind.name}">
        <span class="when">"{clock(entry.at)} "</span><span>{entry.text}</span>
      </li>
    }
  </ol>
}
