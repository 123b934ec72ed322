// The title, the choice of cave, and which hoard this is.
import icons { Icon }
import widgets/tabs
import ./game
import ./help { HelpButton }
import ./rules/caves { Cave }
import ./sound

pub view Header() {
  <header>
    <div class="masthead">
      <h1>"The Dragon’s Sliding Hoard"</h1>
      <button
        class="ghost icon"
        aria-label="Sound"
        aria-pressed={sound.is_on}
        on.click={sound.toggle()}
      >
        <Icon name={if sound.is_on { icons.volume_2 } else { icons.volume_x }}/>
      </button>
      <HelpButton/>
    </div>
    <tabs.Tabs
      id="caves"
      aria-label="Caves"
      items={Cave.all}
      selected={game.cave}
      on.select={game.enter(value)}
    >
      view label(cave) {
        <span>{cave.title}</span>
        <small>"{cave.size}×{cave.size}"</small>
      }
    </tabs.Tabs>
    <p class="tally">
      <span>"{game.cave.title} hoard no. {game.number}"</span>
      <span>"{game.restored_count.with_noun("hoard", "hoards")} restored"</span>
    </p>
  </header>
}
