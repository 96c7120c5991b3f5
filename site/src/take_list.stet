import ./takes { Take, in_seconds }

pub view TakeList() {
  <section class="takes">
    <header><h2>"Takes"</h2></header>
    if takes.keys.is_empty() { <p>"Press Record to keep a sound, and save it as a file."</p> }
    <ul>
      for key in takes.keys {
        kept = takes.find(key) else continue
        <TakeRow kept={kept}/>
      }
    </ul>
    if takes.could_not_store {
      <p class="alert warning" role="alert">
        "This browser couldn’t store your latest take or change. You can still play and save what’s listed, until you reload."
      </p>
    }
  </section>
}

view TakeRow(kept: Take) {
  <li>
    <b>{kept.name()}</b>
    <span class="number">if kept.ticks is some(ticks) { {in_seconds(ticks)} } else { "…" }</span>
  </li>
}
