import icons { Icon }
import ./recorder { in_seconds }
import ./takes { Label }

pub view TakeList() {
  // The focus comes here when its take is deleted.
  <section class="takes" tabindex="-1">
    <header><h2>"Takes"</h2></header>
    if takes.labels.is_empty() {
      <p>"Press Record to keep a sound, and save it as a file."</p>
    }
    <ul>
      for label in takes.labels { <TakeRow label={label}/> }
    </ul>
    if takes.could_not_save {
      <p class="alert warning" role="alert">
        "The file couldn’t be made. Check your connection, and press Save again."
      </p>
    }
  </section>
}

// On a phone, the list is far below the sheet. If there isn't room for both, the sheet wins.
fn play_in_view(label: Label) {
  takes.play(label)
  Window.scroll_into_view("stop")
  Window.scroll_into_view("stage")
}

view TakeRow(label: Label) {
  <li class.playing={takes.playing?.id == label.id}>
    <div>
      <b>{label.name()}</b>
      <span class="number">
        if label.ticks is some(ticks) and not takes.store_length.running_for(label.id) {
          {in_seconds(ticks)}
        } else {
          "…"
        }
      </span>
    </div>
    <button
      class="small"
      aria-label="Play {label.name()}"
      disabled={not takes.can_play}
      on.click={play_in_view(label)}
    >
      "Play"
    </button>
    <button
      class="small"
      aria-label="Save {label.name()}"
      aria-busy={takes.save.running_for(label.id)}
      on.click={takes.save(label.id, label.number)}
    >
      "Save"
    </button>
    <button
      class="small"
      aria-label="Use its dents, {label.name()}"
      disabled={not takes.can_use_dents}
      on.click={takes.use_dents(label)}
    >
      "Use its dents"
    </button>
    <button
      class="ghost icon small"
      aria-label="Delete {label.name()}"
      title="Delete"
      on.click={takes.ask_to_delete(label)}
    >
      <Icon name={icons.trash_2}/>
    </button>
  </li>
}
