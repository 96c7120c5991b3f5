import icons { Icon }
import ./recorder { in_seconds }
import ./takes { Label }

pub view TakeList() {
  <section class="takes">
    <header><h2>"Takes"</h2></header>
    if takes.labels.is_empty() {
      <p>"Press Record to keep a sound, and save it as a file."</p>
    }
    <ul>
      for label in takes.labels { <TakeRow label={label}/> }
    </ul>
    if takes.could_not_store {
      <p class="alert warning" role="alert">
        "This browser couldn’t store your latest take or change. You can still play and save what’s listed, until you reload."
      </p>
    }
  </section>
}

view TakeRow(label: Label) {
  <li class.playing={takes.playing?.id == label.id}>
    <b>{label.name()}</b>
    <span class="number">
      if label.ticks is some(ticks) { {in_seconds(ticks)} } else { "…" }
    </span>
    <button
      class="small"
      aria-label="Play {label.name()}"
      disabled={not takes.can_play}
      on.click={takes.play(label)}
    >
      <Icon name={icons.play}/>"Play"
    </button>
    <button
      class="small"
      aria-label="Use its dents, {label.name()}"
      disabled={not takes.can_use_dents}
      on.click={takes.use_dents(label)}
    >
      "Use its dents"
    </button>
  </li>
}
