import icons { Icon }
import ../desk
import ../display/feed { Entry, Kind }
import ../rules/clock { time_text }
import ../rules/scene { Scene }

pub view FeedList(scene: Scene, title: Str) {
  var shows_lifts = true
  live entries = feed.entries(scene).filter(entry => @shows_lifts or entry.kind != :lift)

  <section class="feed panel" aria-label="Feed">
    <header>
      <h2 class="eyebrow">{title}</h2>
      <label><input type="checkbox" checked={edit @shows_lifts}/>"Bin lifts"</label>
    </header>
    if @entries.is_empty() { <p>"Nothing has come over the radio yet."</p> }
    <ol tabindex="-1">
      for entry in @entries key "{entry.at} {entry.title}" { <Row entry={entry}/> }
    </ol>
  </section>
}

view Row(entry: Entry) {
  <li class="kind-{entry.kind.name} crew-{entry.crew?.name else "none"}">
    <button class="plain" on.click={desk.go_to(entry.at)}>
      <time>{time_text(entry.at)}</time>" "
      <KindIcon kind={entry.kind}/>
      <span><b>{entry.title}</b>" "<small>{entry.detail}</small></span>
    </button>
  </li>
}

view KindIcon(kind: Kind) {
  match kind {
    :lift => <Icon name={icons.trash_2}/>
    :ticket => <Icon name={icons.receipt_text}/>
    :breakdown => <Icon name={icons.wrench}/>
    :blockage => <Icon name={icons.construction}/>
    :notice => <Icon name={icons.megaphone}/>
    :all_clear => <Icon name={icons.check}/>
    :handover => <Icon name={icons.arrow_right_left}/>
  }
}
