// The buttons below the lake, with the hint and the guide.
import icons { Icon }
import widgets/tooltips
import ../controls
import ../guide { Guide }
import ../hand { Tool }
import ./hint { Hint }
import ./keyboard

table label_of(choice: Tool) -> Str {
  :stir  => "Stir"
  :seed  => "Seed"
  :watch => "Watch"
}

table icon_of(choice: Tool) -> icons.Drawing {
  :stir  => icons.tornado
  :seed  => icons.shrimp
  :watch => icons.binoculars
}

pub view Toolbar(is_watching: Bool) {
  <footer class="toolbar">
    <Hint tool={controls.tool} is_watching={is_watching}/>
    <div class="glass buttons">
      for choice in Tool.all {
        <button
          class="ghost"
          aria-pressed={controls.tool == choice}
          on.click={controls.pick_up(choice)}
        >
          <Icon name={icon_of(choice)}/>{label_of(choice)}
        </button>
      }
      <button
        class="ghost icon"
        aria-label={if controls.is_paused { "Play" } else { "Pause" }}
        data-tip={if controls.is_paused { "Play" } else { "Pause" }}
        on.click={controls.pause_or_play()}
      >
        <Icon name={if controls.is_paused { icons.play } else { icons.pause }}/>
      </button>
      <button
        class="ghost icon"
        aria-label="Guide"
        data-tip="Guide"
        on.click={controls.open_guide()}
      >
        <Icon name={icons.info}/>
      </button>
    </div>
  </footer>
  <tooltips.Tooltips/>
  if controls.shows_guide {
    <Guide commands={keyboard.commands} on.close={controls.close_guide()}/>
  }
}
