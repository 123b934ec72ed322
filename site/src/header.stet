// The title, the choice of cave, and which hoard this is.
import widgets/tabs
import ./game
import ./rules/caves { Cave }

pub view Header() {
  <header>
    <h1>"The Dragon’s Sliding Hoard"</h1>
    <tabs.Tabs
      id="caves"
      aria-label="Caves"
      items={Cave.all}
      selected={game.cave}
      on.select={game.enter(value)}
    >
      view label(cave) {
        <span>{cave.title}</span>
        <small>"{cave.size}×{cave.size}"</small>
      }
    </tabs.Tabs>
    <p class="tally">
      <span>"{game.cave.title} hoard no. {game.number}"</span>
      <span>"{game.restored_count.with_noun("hoard", "hoards")} restored"</span>
    </p>
  </header>
}
